// Proves that the order which a roll call gives at rest is the one that `go` then uses. Nothing
// here runs in the server.
//
// Only joining or leaving can change a resting float in between, since it refuses every phrase.
part of parade

pub fn go_follows_the_roll(edit parade: Parade, reader: DrummerId, seed: u64) -> ProofOnly<Bool>
    fails nothing {
  proved require parade.stretch is none
  claim result

  :roll_call(roll) = parade.call_roll(reader)[0].notice else return proof_only(false)
  _ = parade.go(seed) catch _ {
    return proof_only(every status in roll.statuses { status is :waiting })
  }

  proof_only(
    parade.stretch is some(dealt)
      and dealt.parts.size == roll.statuses.size
      and every turn, part in dealt.parts { roll.statuses[Int(part.place)] == :would_play(turn) },
  )
}
