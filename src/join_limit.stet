// Limits how fast one float takes joins. The crew is told of each coming and going, so without this
// a stranger could fill their outboxes faster than they can read.

const max_joins = 20
const window = 5s

// `taken` has the time of every join that was taken, oldest first, and `latest` has the last few.
pub type JoinLimit {
  latest: List<MonotonicTime> = [],
  taken: ProofOnly<List<MonotonicTime>> = proof_only([]),
}
  claim @latest == @taken[max(@taken.size - 20, 0)..]

  // No five seconds have more than 20 joins.
  claim every at in 20..@taken.size { @taken[at] - @taken[at - 20] >= 5s }

pub fn JoinLimit.new() -> JoinLimit { JoinLimit {} }

// Counts a join, or returns false if the float is too busy for one.
pub fn JoinLimit.admit(edit self, now: MonotonicTime) -> Bool {
  claim result == ((old @taken).size < 20 or now - (old @taken)[(old @taken).size - 20] >= 5s)
  claim @taken == if result { old @taken + [now] } else { old @taken }

  if @latest.size == max_joins {
    if now - @latest[0] < window { return false }
    _ = @latest.remove(0)
  }

  @latest.push(now)
  @taken = proof_only(@taken + [now])
  true
}
