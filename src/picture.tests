expect draw(0, [:crane, :carp, :fox], 40, 0).lines().map(line => line[margin..]) == [
  "      __/\\__",
  " '-~~========~~-'",
  "\\o/\\o/         \\o/",
  "==================",
  "   |OOOOOOOOOO|",
  "   |OOOOOOOOOO|",
  "   |OOOOOOOOOO|",
  "   |OOOOOOOOOO|",
  "  [############]",
  "   (@)      (@)",
]

expect draw(-3, Place.all, 38, 2).ends_with("**   (@)      (@)\n")
expect draw(3, Place.all, 38, 2).ends_with("(@)   **\n")

test "the wheels stay under the float when 34 lanterns fall to the left" {
  street = draw(-35, Place.all, 6, 34).lines().last() else panic("it has a street")
  expect street[margin..] == "   (@)      (@)"
}

test "the picture shows every lantern, and fits a terminal at any lean" {
  for lean in -50..=50 {
    for fallen in 0..=all_lanterns {
      drawn = draw(lean, Place.all, all_lanterns - fallen, fallen)
      expect drawn.count("O") == all_lanterns - fallen and drawn.count("*") == fallen
      expect drawn.lines().all(line => line.size <= 80)
    }
  }
}

test "fallen lanterns lie on the side of the spill, and move nothing else in the picture" {
  for lean in -50..=50 {
    for fallen in 0..=all_lanterns {
      drawn = draw(lean, Place.all, 0, fallen)
      swept = drawn.lines().map(line => Text(line.replace("*", " ").trim_end()))
      expect swept.join("\n") + "\n" == draw(lean, Place.all, 0, 0)

      for line in drawn.lines() {
        on_the_left = line.first_bytes(margin).count("*")
        expect on_the_left == if lean < 0 { line.count("*") } else { 0 }
      }
    }
  }
}

test "the tower tips toward the side that it leans to" {
  roof_at =
    [-4, 0, 4].map(lean => draw(lean, Place.all, 40, 0).find('_') else panic("it has a roof"))
  expect roof_at[0] < roof_at[1] < roof_at[2]
  expect draw(-4, Place.all, 40, 0).contains("\\OOOOOOOOOO\\")
  expect draw(4, Place.all, 40, 0).contains("/OOOOOOOOOO/")
}
