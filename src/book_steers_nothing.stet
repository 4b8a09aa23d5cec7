// Proves that the book never changes a street, a lean, a lantern or a turn. Nothing here runs in
// the server.
//
// The proof follows two floats that differ only in their books. Whatever anyone does on both, they
// still do. Add a function here for each new method that edits a float.
part of parade

// A stretch holds the street and the phrases, which settle the lean and whose turn it is.
spec fn differ_only_in_book(a: Parade, b: Parade) -> Bool {
  a.crew == b.crew and a.progress == b.progress and a.stretch == b.stretch
}

pub fn join_ignores_the_book(edit a: Parade, edit b: Parade, actor: DrummerId) -> ProofOnly<Bool>
    fails nothing {
  proved require differ_only_in_book(a, b)
  claim result

  _ = a.join(actor) catch _ { [] }
  _ = b.join(actor) catch _ { [] }
  proof_only(differ_only_in_book(a, b))
}

pub fn leave_ignores_the_book(edit a: Parade, edit b: Parade, actor: DrummerId) -> ProofOnly<Bool>
    fails nothing {
  proved require differ_only_in_book(a, b)
  claim result

  _ = a.leave(actor)
  _ = b.leave(actor)
  proof_only(differ_only_in_book(a, b))
}

pub fn go_ignores_the_book(edit a: Parade, edit b: Parade, seed: u64) -> ProofOnly<Bool>
    fails nothing {
  proved require differ_only_in_book(a, b)
  claim result

  _ = a.go(seed) catch _ { [] }
  _ = b.go(seed) catch _ { [] }
  proof_only(differ_only_in_book(a, b))
}

pub fn play_ignores_the_book(
  edit a: Parade,
  edit b: Parade,
  actor: DrummerId,
  phrase: Phrase,
) -> ProofOnly<Bool> fails nothing {
  proved require differ_only_in_book(a, b)
  claim result

  _ = a.play(actor, phrase) catch _ { [] }
  _ = b.play(actor, phrase) catch _ { [] }
  proof_only(differ_only_in_book(a, b))
}

pub fn stand_in_ignores_the_book(edit a: Parade, edit b: Parade) -> ProofOnly<Bool> fails nothing {
  proved require differ_only_in_book(a, b)
  claim result

  _ = a.stand_in()
  _ = b.stand_in()
  proof_only(differ_only_in_book(a, b))
}
