// Players steer by these lines, so every clue is written out here, with README.md's numbers.
import ./place { Side }

test clue {
  :slope(:uphill)    => "the street runs uphill"
  :slope(:level)     => "the street is level"
  :slope(:downhill)  => "the street runs downhill"
  :turn(:left)       => "the haulers turn left"
  :turn(:right)      => "the haulers turn right"
  :tilt(-2)          => "the tower already leans 2 left"
  :tilt(-1)          => "the tower already leans 1 left"
  :tilt(0)           => "the tower starts straight"
  :tilt(1)           => "the tower already leans 1 right"
  :tilt(2)           => "the tower already leans 2 right"
  :wind(Side.left)   => "the wind pushes 2 left"
  :wind(Side.right)  => "the wind pushes 2 right"
  :wind(none)        => "the air is still"
  :crowd(Side.left)  => "the crowd shoves 2 left"
  :crowd(Side.right) => "the crowd shoves 2 right"
  :crowd(none)       => "the crowd stands back"
}

test clue_meaning {
  :slope(:uphill)    => "The turn will throw the tower by 1, but you don't know which way."
  :slope(:level)     => "The turn will throw the tower by 3, but you don't know which way."
  :slope(:downhill)  => "The turn will throw the tower by 5, but you don't know which way."
  :turn(:left)       => "That throws the tower right: 1 if uphill, 3 if level, 5 if downhill."
  :turn(:right)      => "That throws the tower left: 1 if uphill, 3 if level, 5 if downhill."
  :tilt(2)           => none
  :wind(Side.left)   => none
  :crowd(Side.right) => none
}

test topic {
  :slope => "which way the street slopes"
  :turn  => "where the haulers will turn"
  :tilt  => "how far the tower already leans"
  :wind  => "how the wind blows"
  :crowd => "where the crowd will shove"
}

test duration {
  1s   => "1 second"
  90s  => "90 seconds"
  60s  => "one minute"
  180s => "three minutes"
  600s => "ten minutes"
}
