// What the crew is shown at a corner: what everybody knew, and how it added up.
import ./phrase { max_weight }
import ./street { shove_toward }
import ./stretch { Outcome, drum_push, is_upright }
import ./words { steps }

pub fn text(outcome: Outcome) -> Text {
  var out = "What everybody knew:\n"
  for at, part in outcome.parts {
    knew = words.clue(outcome.street.clue(part.topic))
    play = outcome.plays[at]
    out.add("  {part.place.title.pad_end(7)} {knew.pad_end(33)} ")
    out.add("{play.phrase.spoken().pad_end(20)} {steps(play.push())}\n")
  }

  out.add("  {sum(outcome)}\n")
  for place in outcome.apprenticed { out.add("An apprentice played for {place.title}.\n") }
  out + (hindsight(outcome) else "")
}

fn sum(outcome: Outcome) -> Text {
  street = outcome.street
  var terms: List<Text> = ["turn {steps(street.throw())}", "tower {steps(street.tilt)}"]
  if street.wind is not none { terms.push("wind {steps(shove_toward(street.wind))}") }
  if street.crowd is not none { terms.push("crowd {steps(shove_toward(street.crowd))}") }
  terms.push("drums {steps(drum_push(outcome.plays))}")
  "{terms.join(" + ")}\n  = lean {steps(outcome.lean)}"
}

// After a spill, says whether the last drummer misheard, or was left with too much to balance.
fn hindsight(outcome: Outcome) -> Text? {
  if is_upright(outcome.lean) { return none }
  last = outcome.plays.last() else panic("a stretch has drummers")
  lean_before = outcome.lean - last.push()
  saving = List
    .filled_by(max_weight, at => at + 1)
    .filter(weight => is_upright(lean_before + last.place.side.sign * weight))

  name = last.place.title
  if saving.is_empty() {
    return "No phrase could have saved it: {name} was handed a lean of {steps(lean_before)}.\n"
  }

  weights = if saving.size == 1 {
    "{saving[0]}"
  } else {
    "{saving[0]} to {saving[saving.size - 1]}"
  }

  "{name} could have saved it with a weight of {weights}.\n"
}
