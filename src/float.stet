// All that the town keeps under one float's name.
import ./join_limit { JoinLimit }
import ./letter { DrummerId, Letter }
import ./parade { Parade, Refusal }

// The float has room, but has taken too many joins lately.
pub data Busy {}

pub type Float {
  pub parade: Parade,
  joins: Frozen<JoinLimit>,  // Every move copies its float, and only a join changes this.
}

pub fn Float.new() -> Float {
  Float { parade: Parade.new(), joins: Frozen.of(JoinLimit.new()) }
}

// Room comes first, so that a join which a full float refuses isn't counted.
pub fn Float.join(edit self, drummer: DrummerId, now: MonotonicTime) -> List<Letter>
    fails Refusal | Busy {
  @parade.check_room()
  if not @joins.edit_value(joins => joins.admit(now)) { fail Busy {} }
  @parade.join(drummer)
}
