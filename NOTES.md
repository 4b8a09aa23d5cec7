# Notes

## Rules that must always hold
1. The lean is exactly the street plus the strokes played, each toward its drummer's side.
2. Every street can be survived by a crew who all play, each knowing only their own clue and what
   they've heard.
3. No one drummer is told enough to manage alone.
4. Until the corner, only I see my clue. After it, everyone sees what everybody knew. No earlier
   street or reveal gives a clue away.
5. There is no chat: until the corner, all that my crew gets from me is one phrase in my turn, even if
   I leave.
6. A spill costs lanterns and nothing else.
7. A stretch that has begun reaches its corner, on the street that was dealt. Leaving or stalling never
   gets a crew a corner that playing `ka` wouldn't have.
8. No drummer can hold up a moving float for longer than one turn.

## Other rules that a player would notice
- The float only tips left and right. Every place around the top is on one of those sides.
- The slope is uphill, level or downhill, and sets how hard the turn throws the tower.
- How far the tower already leans is dealt afresh with each street, and doesn't carry over.
- The lean is judged at the corner, and never in the middle of a stretch.
- Pauses aren't chat, so phrases sound when they're played, and not on a fixed beat.
- Drummers are named for their places, since a chosen name could carry chat. A float's name is never
  shown. Its case doesn't matter, and any run of spaces and tabs inside it counts as one space. Other
  blanks, such as a full-width space, are kept as typed.
- The order of play moves on by one place at each corner. Who is told about what is shuffled, and
  everyone sees it.
- A line that's out of turn, isn't a phrase, isn't UTF-8 or is over 256 bytes is refused, and only its
  sender knows.
- Someone who joins a moving float watches, and drums from the next stretch. The crew is only told of
  them once it rests, and never if they've left by then. A sixth is turned away.
- When a drummer leaves mid-stretch, a phrase that they've played stands. If they haven't played, an
  apprentice plays one `ka` from their place as soon as it's their turn. Nobody is told until the corner.
  Their place stays taken, and counts toward the five, and nobody else is given its clue.
- The reveal says for whom an apprentice played. Then watchers are announced, and leavers climb down, from
  the last place to the first. Whenever someone climbs down, the drummer in the last place fills the gap.
- With no lanterns left, the parade still goes on. After the shrine, `go` starts another with all 40.
- A float is forgotten as soon as nobody is connected to it, even mid-stretch.
- The prompt for a turn, and `help`, say how long a turn is. That drummer alone is warned, once, when
  three quarters of it have gone.
- A turn's time runs from its start, and only a phrase that's taken, or the drummer's leaving, ends it
  early. When it runs out, they're told why and disconnected, and have left. They may connect again. A
  phrase that arrives just then is played, or else the apprentice's is. A resting float has no clock.
- A player is also disconnected after an hour without typing, once 64 KB of their crew's output is
  waiting for them, or if their connection takes none of it for a minute.
- Output may wait for the end of an overlong line, but being disconnected doesn't.
