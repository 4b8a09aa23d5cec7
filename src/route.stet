// The route through the town of Yuragi, and how far along it a float has come.
import ./stretch { safe_lean }

pub data Leg { name: Text, sight: Text }

pub const legs: List<Leg> = [
  Leg { name: "Ropemakers' Row", sight: "Dusk. Two hundred haulers spit on their hands." },
  Leg { name: "Eel Market", sight: "Grill smoke rolls over the top deck." },
  Leg { name: "Bathhouse Lane", sight: "Bathers in towels crowd the upstairs windows." },
  Leg { name: "Seven Cats Bridge", sight: "Your lanterns shiver in the black river." },
  Leg { name: "Umbrella Alley", sight: "The eaves are close enough to touch." },
  Leg { name: "Brewers' Walk", sight: "The haulers were given a cup each. At least one." },
  Leg { name: "Sleeping Bell Street", sight: "The first fireworks open over the roofs." },
  Leg { name: "Shrine Approach", sight: "The whole town is waiting under the cedars." },
]

pub const corners = 8
pub const all_lanterns = 40

pub data Progress { corner: Size = 0, lanterns: Size = all_lanterns }  // `corner` counts from 0.

pub fn Progress.is_finished(self) -> Bool { @corner >= corners }

// After the shrine, a float sets off on a new parade.
pub fn Progress.on_setting_off(self) -> Progress {
  if @is_finished() { Progress {} } else { self }
}

pub fn Progress.after_corner(self, lean: Int) -> Progress {
  // The float goes on, however bad the spill, and even with no lanterns left.
  claim result.corner == @corner + 1
  claim result.lanterns <= @lanterns
  claim if -1 <= lean <= 1 { result.lanterns == @lanterns }
  claim if lean.abs() > 1 { result.lanterns == max(@lanterns - (lean.abs() - 1), 0) }

  shaken_loose = max(lean.abs() - safe_lean, 0)
  Progress { corner: @corner + 1, lanterns: @lanterns - min(shaken_loose, @lanterns) }
}

expect legs.size == corners
expect Progress {}.after_corner(-1) == Progress { corner: 1, lanterns: 40 }
expect Progress {}.after_corner(-4) == Progress { corner: 1, lanterns: 37 }
expect Progress { corner: 6, lanterns: 2 }.after_corner(9) == Progress { corner: 7, lanterns: 0 }
