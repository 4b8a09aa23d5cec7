// Part of this text is typed by hand and part is worked out. Both have to give README.md's numbers.
expect rules(3m).lines()[..11] == [
  "Reach each corner leaning no more than 1 either way. The lean is the sum of:",
  "  turn   A left turn throws the tower right, and a right turn throws it left:",
  "         1 if uphill, 3 if level, 5 if downhill.",
  "  tower  It already leans by up to 2.",
  "  wind   With four drummers or more, it may push 2.",
  "  crowd  With five drummers, it may shove 2.",
  "  drums  Every stroke pushes toward its drummer's side: ka=1 doko=2 don=3.",
  "Each drummer is told one thing. In turn, play 1 to 4 syllables: don doko ka",
  "A turn lasts three minutes at most. Then an apprentice plays ka for you.",
  "The last drummer can only push one way, so leave them something to push back.",
  "Each step of lean past 1 costs a lantern, and the parade always goes on.",
]

expect rules(3m).lines()[11..] == [
  "At each corner, your float's phrase book notes what was played for each clue.",
  "It reminds you of your clue's latest phrases, and tells everyone which clues a",
  "phrase's opening has been used for. That's only history, and may mislead.",
  "  book        shows the latest three phrases for each clue.",
  "  book TOPIC  shows up to six, for slope, turn, tower, wind or crowd.",
  "Type crew to see who stands where, when they play, and what room is left.",
  "Commands: join NAME, go, look (see your clue again), crew, book, help, quit.",
]

expect rules(599s).lines().all(line => line.size <= 80)

expect bad_line(:too_many_strokes, is_aboard: true)
  == "A phrase has 1 to 4 syllables. Nobody heard that.\n"

expect refused(:already_moving) == "The float is already moving.\n"
expect refused(:not_moving) == "The float is resting, and so are the drums. Type go to start.\n"
