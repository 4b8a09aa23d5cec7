# Notes

## Open questions about the spec
- **Does the float tip fore and aft too?** The spec only speaks of left and right, so that's the one
  axis. Every place around the top is on the left or on the right.
- **"Which way the street slopes"** is taken as uphill, level or downhill, which sets how hard the
  turn throws the tower. If every danger simply added up, each drummer could cancel their own and
  nobody would need a language.
- **Does "how far the tower already leans" carry over from the last corner?** No. The reveal shows
  that lean to everyone, so it couldn't be a secret. The tower is hauled straight after each corner,
  and settles anew as part of the next street.
- **Can a float tip in the middle of a stretch?** No. The lean is judged at the corner, once the last
  drummer has had the chance to balance it.

## Rules that must always hold
1. The lean is exactly the street plus the strokes played, each toward its drummer's side.
2. Every street can be survived, by drummers who know only their own clue and what they've heard.
3. No one drummer is told enough to manage alone.
4. Until the corner, only I see my clue. After it, everyone sees what everybody knew.
5. There is no chat: all that my crew gets from me is one phrase, in my turn.
6. A spill costs lanterns and nothing else.
