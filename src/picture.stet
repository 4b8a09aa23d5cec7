// Draws the float as the crowd behind it sees it.
import ./place { Place, Side }
import ./route { all_lanterns }
import ./stretch { is_upright }

const margin = 22
const lantern_rows = 4
const row_size = all_lanterns / lantern_rows
const steepest_drawn = 8  // A greater lean is drawn like this one, to stay on the screen.

// A lit lantern is O, a lost one is a dot, and each that has just fallen is a * in the street.
pub fn draw(lean: Int, crew: [Place], lit: Int, fallen: Int) -> Text {
  wall = if is_upright(lean) { "|" } else if lean < 0 { "\\" } else { "/" }
  drummer = if is_upright(lean) { "\\o/" } else if lean < 0 { "_o/" } else { "\\o_" }
  left = drummer.repeat(crew.count(place => place.side is :left))
  right = drummer.repeat(crew.count(place => place.side is :right))

  var tower: List<Text> = [
    "      __/\\__",
    " '-~~========~~-'",
    "{left.pad_end(9)}{right.pad_start(9)}",
    "==================",
  ]
  for row in 0..lantern_rows { tower.push("   {wall}{lantern_row(row, lit)}{wall}") }

  var out = ""
  for at, line in tower {
    height = tower.size - at
    shift = lean.clamp(-steepest_drawn, steepest_drawn) * height / 4
    out.add("{" ".repeat(margin + shift)}{line}\n")
  }

  // The street has room for `margin` lanterns, and the rest pile on top of those.
  out
    + beside_heap("  [############]  ", lean, max(fallen - margin, 0))
    + beside_heap("   (@)      (@)   ", lean, min(fallen, margin))
}

// The lanterns go out from the top.
fn lantern_row(row: Int, lit: Int) -> Text {
  lit_here = (lit - (lantern_rows - 1 - row) * row_size).clamp(0, row_size)
  "O".repeat(lit_here).pad_start(row_size, '.')
}

fn beside_heap(cart: Str, lean: Int, fallen: Int) -> Text {
  heap = "*".repeat(fallen)
  (left, right) = if lean < 0 { (heap, "") } else { ("", heap) }
  line = "{left.pad_start(margin)}{cart}{right}"
  "{line.trim_end()}\n"
}
