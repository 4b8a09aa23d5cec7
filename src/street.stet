// A street, how it pushes the tower, and the clues that drummers get about it.
import random { Rng }
import ./place { CrewSize, Side }

// `swing` is how far a turn throws the tower on this slope. The slope multiplies the turn, so
// neither of their drummers can cancel their own clue without hearing from the other.
pub table Slope | swing: Int {
  uphill        | 1
  level         | 3
  downhill      | 5
}

pub const max_tilt = 2
pub const shove = 2  // How far the wind or the crowd pushes the tower.

// How far the tower already leans.
pub type Tilt = Int where -max_tilt <= it <= max_tilt

// `wind` and `crowd` are the sides that they push toward, if they push at all.
pub data Street { slope: Slope, turn: Side, tilt: Tilt, wind: Side? = none, crowd: Side? = none }

// A crew is told about the first of these, one for each drummer.
pub type Topic = slope | turn | tilt | wind | crowd
pub type Clue = slope(Slope) | turn(Side) | tilt(Tilt) | wind(Side?) | crowd(Side?)

pub table Clue.topic(self) -> Topic {
  :slope(_) => :slope
  :turn(_)  => :turn
  :tilt(_)  => :tilt
  :wind(_)  => :wind
  :crowd(_) => :crowd
}

pub fn topics(size: CrewSize) -> List<Topic> { copy Topic.all[..size] }

// Nothing pushes the tower that none of the crew is told about.
pub fn deal(size: CrewSize, edit rng: Rng) -> Street {
  claim size >= 4 or result.wind is none
  claim size == 5 or result.crowd is none

  Street {
    slope: Slope.all[rng.below(Slope.all.size)],
    turn: Side.all[rng.below(Side.all.size)],
    tilt: rng.between(-max_tilt, max_tilt),
    wind: if size >= 4 { deal_shove(edit rng) } else { none },
    crowd: if size == 5 { deal_shove(edit rng) } else { none },
  }
}

fn deal_shove(edit rng: Rng) -> Side? {
  match rng.below(3) {
    0 => :left
    1 => :right
    else => none
  }
}

pub fn Street.clue(self, topic: Topic) -> Clue {
  match topic {
    :slope => :slope(@slope)
    :turn => :turn(@turn)
    :tilt => :tilt(@tilt)
    :wind => :wind(@wind)
    :crowd => :crowd(@crowd)
  }
}

// A turn throws the tower outward, away from the side that the haulers turn to.
pub fn Street.throw(self) -> Int { -@turn.sign * @slope.swing }

pub fn shove_toward(side: Side?) -> Int {
  if side is some(toward) { toward.sign * shove } else { 0 }
}

// The lean that the tower would have at the corner if nobody drummed.
pub fn Street.push(self) -> Int {
  @throw() + @tilt + shove_toward(@wind) + shove_toward(@crowd)
}
