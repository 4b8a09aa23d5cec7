// What a player can do on a float, for the tests that generate moves.
import ./command { Question }
import ./letter { DrummerId, Letter }
import ./parade { Parade, Refusal }
import ./phrase { Phrase }

pub type Move = come_or_leave | go(seed: u64) | play(Phrase) | ask(Question)

// Returns the move's letters, and then those of any apprentices who play after it.
pub fn make(edit parade: Parade, drummer: DrummerId, move: Move) -> List<Letter> fails Refusal {
  letters = match move {
    :come_or_leave if parade.is_aboard(drummer) => parade.leave(drummer)
    :come_or_leave => parade.join(drummer)
    :go(seed) => parade.go(seed)
    :play(phrase) => parade.play(drummer, phrase)
    :ask(:look) => parade.look(drummer)
    :ask(:crew) => parade.call_roll(drummer)
    :ask(:book(topic)) => parade.read_book(drummer, topic)
  }

  letters + let_apprentices_play(edit parade)
}

// The town does this after each move.
pub fn let_apprentices_play(edit parade: Parade) -> List<Letter> {
  var letters = List<Letter>()
  while parade.stand_in() is some(more) { letters += more }
  letters
}
