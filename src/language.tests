// One drum language, for tests to play with. A drummer who speaks it sees nothing but their View.
//
// A phrase begins with a word for its drummer's clue, and the rest of it is ballast.
import ./phrase { Phrase, Stroke, max_strokes }
import ./place { Side }
import ./street { Clue, Slope, Topic, shove_toward }
import ./stretch { View, drum_push }

fn possible_clues(topic: Topic) -> List<Clue> {
  match topic {
    :slope => [:slope(:uphill), :slope(:level), :slope(:downhill)]
    :turn => [:turn(:right), :turn(:left)]
    :tilt => [:tilt(-2), :tilt(-1), :tilt(0), :tilt(1), :tilt(2)]
    :wind => [:wind(:left), :wind(none), :wind(:right)]
    :crowd => [:crowd(:left), :crowd(none), :crowd(:right)]
  }
}

fn word_for(clue: Clue, speaker: Side) -> List<Stroke> {
  match clue {
    :slope(:uphill) | :turn(:right) | :wind(some(:left)) | :crowd(some(:left)) => [:ka]
    :slope(:level) | :turn(:left) | :wind(none) | :crowd(none) => [:doko]
    :slope(:downhill) | :wind(some(:right)) | :crowd(some(:right)) => [:don]
    // The further the tower leans toward the speaker, the lighter the word.
    :tilt(tilt) => match tilt * speaker.sign {
      2 => [:ka, :ka]
      1 => [:ka, :doko]
      0 => [:doko, :doko]
      -1 => [:doko, :don]
      else => [:don, :don]
    }
  }
}

// The street's push, as far as this drummer has been told it or has heard it.
fn known_push(view: View) -> Int {
  var clues: List<Clue> = [view.clue]
  for at, play in view.plays {
    heard = possible_clues(view.parts[at].topic).first_where(clue => {
      word = word_for(clue, play.place.side)
      play.phrase.strokes.first_items(word.size) == word
    }) else panic("that phrase isn't in the language")

    clues.push(heard)
  }

  var swing = 0, outward = 0, rest = 0
  for clue in clues {
    match clue {
      :slope(slope) => swing = slope.swing
      :turn(side) => outward = -side.sign
      :tilt(tilt) => rest += tilt
      :wind(side) | :crowd(side) => rest += shove_toward(side)
    }
  }

  swing * outward + rest
}

pub fn choose_phrase(view: View) -> Phrase {
  // Aim for a lean that each later drummer can answer with a middling phrase.
  later = view.parts[view.plays.size + 1..]
  aim = later.sum(part => -6 * part.place.side.sign)
  wanted = (aim - known_push(view) - drum_push(view.plays)) * view.place.side.sign

  // Nobody is left to hear the last drummer, who needs no word.
  var strokes = if later.is_empty() { List<Stroke>() } else { word_for(view.clue, view.place.side) }
  var missing = wanted - strokes.sum(stroke => stroke.weight)
  while strokes.is_empty() or (missing > 0 and strokes.size < max_strokes) {
    stroke: Stroke = if missing >= 3 { :don } else if missing == 2 { :doko } else { :ka }
    strokes.push(stroke)
    missing -= stroke.weight
  }

  Phrase { strokes }
}
