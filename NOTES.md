# Notes

## Rules that must always hold
1. The lean is exactly the street plus the strokes played, each toward its drummer's side.
2. Every street can be survived by a crew who all play, each knowing only their own clue and what
   they've heard.
3. No one drummer is told enough to manage alone.
4. Until the corner, only I see my clue. After it, everyone sees what everybody knew. No earlier
   street or reveal gives a clue away.
5. There is no chat: all that my crew gets from me is one phrase, in my turn.
6. A spill costs lanterns and nothing else.

## Other rules that a player would notice
- The float only tips left and right. Every place around the top is on one of those sides.
- The slope is uphill, level or downhill, and sets how hard the turn throws the tower.
- How far the tower already leans is dealt afresh with each street, and doesn't carry over.
- The lean is judged at the corner, and never in the middle of a stretch.
- Pauses aren't chat, so phrases sound when they're played, and not on a fixed beat.
- Drummers are named for their places, since a chosen name could carry chat. A float's name is never
  shown. Its case doesn't matter, but the spacing inside it does.
- The order of play moves on by one place at each corner. Who is told about what is shuffled, and
  everyone sees it.
- A line that's out of turn, isn't a phrase, isn't UTF-8 or is over 256 bytes is refused, and only its
  sender knows.
- Someone who joins a moving float watches, and drums from the next stretch. The crew is only told of
  them once it rests, and never if they've left by then. A sixth is turned away.
- If a drummer leaves mid-stretch, the stretch is dropped unrevealed, at no cost, and `go` deals a new
  street for it. Whenever someone leaves, the drummer in the last place moves into the gap.
- With no lanterns left, the parade still goes on. After the shrine, `go` starts another with all 40.
- A float is forgotten when its last drummer leaves.
- There's no clock on a turn. A player is disconnected after an hour without typing, once 64 KB of
  their crew's output is waiting for them, or if their connection takes none of it for a minute.
- Output may wait for the end of an overlong line.
