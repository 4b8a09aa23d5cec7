// Proves that nothing a drummer is sent before the corner depends on anyone else's clue, or on who
// has left. Nothing here runs in the server.
//
// The proof follows two floats that differ only in clues which the viewer wasn't told. Whatever
// anyone does on both, the viewer gets the same letters, and the floats still differ only in that
// way. So it holds for any run of moves, up to the phrase that reaches the corner. Add a function
// here for each new method that returns letters.
part of parade

type Reply = sent(List<Letter>) | refused(Refusal)

// The streets may differ in anything but the viewer's own clue. A watcher has none. The floats may
// also differ in which drummers have left.
spec fn look_alike(a: Parade, b: Parade, viewer: DrummerId) -> Bool {
  a.crew == b.crew
    and a.progress == b.progress
    and identical(a.book, b.book)
    and match (a.stretch, b.stretch) {
      (none, none) => true
      (some(here), some(there)) => here.parts == there.parts
        and here.plays == there.plays
        and every part in here.parts {
          if a.crew.get(Int(part.place)) == viewer {
            agree_on(part.topic, here.hidden_street(), there.hidden_street())
          }
        }
      else => false
    }
}

// Even the number and order of other people's letters is the same, and so is any refusal.
spec fn read_alike(a: Reply, b: Reply, viewer: DrummerId) -> Bool {
  match (a, b) {
    (:sent(here), :sent(there)) => here.size == there.size and every at, letter in here {
      letter.to == there[at].to and if letter.to == viewer { letter.notice == there[at].notice }
    }
    (:refused(here), :refused(there)) => here == there
    else => false
  }
}

pub fn look_keeps_secrets(
  a: Parade,
  b: Parade,
  viewer: DrummerId,
  actor: DrummerId,
) -> ProofOnly<Bool> fails nothing {
  proved require look_alike(a, b, viewer)
  claim result

  here = Reply.sent(a.look(actor))
  there = Reply.sent(b.look(actor))
  proof_only(read_alike(here, there, viewer))
}

pub fn read_book_keeps_secrets(
  a: Parade,
  b: Parade,
  viewer: DrummerId,
  actor: DrummerId,
  topic: Topic?,
) -> ProofOnly<Bool> fails nothing {
  proved require look_alike(a, b, viewer)
  claim result

  here = Reply.sent(a.read_book(actor, topic))
  there = Reply.sent(b.read_book(actor, topic))
  proof_only(read_alike(here, there, viewer))
}

pub fn call_roll_keeps_secrets(
  a: Parade,
  b: Parade,
  viewer: DrummerId,
  actor: DrummerId,
) -> ProofOnly<Bool> fails nothing {
  proved require look_alike(a, b, viewer)
  claim result

  here = Reply.sent(a.call_roll(actor))
  there = Reply.sent(b.call_roll(actor))
  proof_only(read_alike(here, there, viewer))
}

// Nobody can signal through a moving float's roll call by climbing up, or by climbing down.
pub fn call_roll_hides_a_join(edit parade: Parade, viewer: DrummerId, actor: DrummerId) -> Bool
    fails nothing {
  proved require parade.stretch is not none
  claim result

  before = parade.call_roll(viewer)
  _ = parade.join(actor) catch _ { [] }
  parade.call_roll(viewer) == before
}

// The exception is a watcher who moves up a place, and is told so anyway.
pub fn call_roll_hides_a_leave(edit parade: Parade, viewer: DrummerId, actor: DrummerId) -> Bool
    fails nothing {
  proved require parade.stretch is not none
  claim result

  before = parade.call_roll(viewer)
  letters = parade.leave(actor)
  parade.call_roll(viewer) == before or letters.any(letter => letter.to == viewer)
}

pub fn join_keeps_secrets(
  edit a: Parade,
  edit b: Parade,
  viewer: DrummerId,
  actor: DrummerId,
) -> ProofOnly<Bool> fails nothing {
  proved require look_alike(a, b, viewer)
  claim result

  here = Reply.sent(a.join(actor)) catch refusal { :refused(refusal) }
  there = Reply.sent(b.join(actor)) catch refusal { :refused(refusal) }
  proof_only(read_alike(here, there, viewer) and look_alike(a, b, viewer))
}

// That includes a viewer who moves into a watcher's place.
pub fn leave_keeps_secrets(
  edit a: Parade,
  edit b: Parade,
  viewer: DrummerId,
  actor: DrummerId,
) -> ProofOnly<Bool> fails nothing {
  proved require look_alike(a, b, viewer)
  claim result

  here = Reply.sent(a.leave(actor))
  there = Reply.sent(b.leave(actor))
  proof_only(read_alike(here, there, viewer) and look_alike(a, b, viewer))
}

// If a street is dealt, this is about any two seeds that deal the same parts, and the same clue to
// the viewer.
pub fn go_keeps_secrets(
  edit a: Parade,
  edit b: Parade,
  viewer: DrummerId,
  seed_a: u64,
  seed_b: u64,
) -> ProofOnly<Bool> fails nothing {
  proved require look_alike(a, b, viewer)
  claim result

  spec was_moving = a.stretch is not none
  here = Reply.sent(a.go(seed_a)) catch refusal { :refused(refusal) }
  there = Reply.sent(b.go(seed_b)) catch refusal { :refused(refusal) }
  proof_only(
    if was_moving or look_alike(a, b, viewer) {
      read_alike(here, there, viewer) and look_alike(a, b, viewer)
    }
  )
}

pub fn play_keeps_secrets(
  edit a: Parade,
  edit b: Parade,
  viewer: DrummerId,
  actor: DrummerId,
  phrase: Phrase,
) -> ProofOnly<Bool> fails nothing {
  proved require look_alike(a, b, viewer)
  claim result

  spec reaches_corner = a.is_at_last_phrase() and a.is_turn_of(actor)
  here = Reply.sent(a.play(actor, phrase)) catch refusal { :refused(refusal) }
  there = Reply.sent(b.play(actor, phrase)) catch refusal { :refused(refusal) }
  prove reaches_corner or look_alike(a, b, viewer)
  prove reaches_corner or read_alike(here, there, viewer)
  proof_only(reaches_corner or (read_alike(here, there, viewer) and look_alike(a, b, viewer)))
}

// Here the drummer leaves one float, and stays on the other.
pub fn leaving_goes_unseen(
  edit left: Parade,
  stayed: Parade,
  viewer: DrummerId,
  actor: DrummerId,
) -> ProofOnly<Bool> fails nothing {
  proved require look_alike(left, stayed, viewer)
  proved require left.stretch is some(stretch) and left.crew[..stretch.parts.size].has(actor)
  claim result

  letters = left.leave(actor)
  proof_only(letters.is_empty() and look_alike(left, stayed, viewer))
}

// When their turn comes, an apprentice plays on one float, and they play `ka` on the other.
pub fn an_apprentice_goes_unseen(
  edit left: Parade,
  edit stayed: Parade,
  viewer: DrummerId,
  actor: DrummerId,
) -> ProofOnly<Bool> fails nothing {
  proved require look_alike(left, stayed, viewer)
  proved require left.is_turn_of(actor) and left.awaits_apprentice()
  claim result

  spec reaches_corner = left.is_at_last_phrase()
  ka = Phrase { strokes: [:ka] }
  here = Reply.sent(left.stand_in() else return proof_only(false))
  there = Reply.sent(stayed.play(actor, ka)) catch refusal { :refused(refusal) }
  proof_only(
    reaches_corner or (read_alike(here, there, viewer) and look_alike(left, stayed, viewer))
  )
}
