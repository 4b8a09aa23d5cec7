# Notes

## Open questions about the spec
- **Does the float tip fore and aft too?** The spec only speaks of left and right, so that's the one
  axis. Every place around the top is on the left or on the right.
- **"Which way the street slopes"** is taken as uphill, level or downhill, which sets how hard the
  turn throws the tower. If every danger simply added up, each drummer could cancel their own and
  nobody would need a language.
- **Does "how far the tower already leans" carry over from the last corner?** No. The reveal shows
  that lean to everyone, so it couldn't be a secret. The tower is hauled straight after each corner,
  and settles anew as part of the next street.
- **Can a float tip in the middle of a stretch?** No. The lean is judged at the corner, once the last
  drummer has had the chance to balance it.
- **Do pauses count as chat?** They're taken not to, though a crew could signal by how long a drummer
  waits, at no weight. Sounding each phrase on a fixed beat would stop that, but puts a clock on turns.
  No rule here could stop friends from drumming to each other on a second float.
- **Should leaving mid-stretch cost lanterns?** It's free, so that a dropped connection isn't punished.
  But a drummer who sees a spill coming can leave, rejoin and get a new street, as often as they like.
  The alternative is a fixed cost for each halt.
- **Should a crew be able to get rid of someone?** It can't. A stranger who guesses the name, or a friend
  who walks away, is dealt in and holds up the float on their turn: for an hour, or for as long as they
  keep typing. The crew can only start again under another name. A vote or a clock would change that.

## Rules that must always hold
1. The lean is exactly the street plus the strokes played, each toward its drummer's side.
2. Every street can be survived, by drummers who know only their own clue and what they've heard.
3. No one drummer is told enough to manage alone.
4. Until the corner, only I see my clue. After it, everyone sees what everybody knew. No earlier
   street or reveal gives a clue away.
5. There is no chat: all that my crew gets from me is one phrase, in my turn.
6. A spill costs lanterns and nothing else.

## Other rules that a player would notice
- Drummers are named for their places, since a chosen name could carry chat. A float's name is never
  shown. Its case doesn't matter, but the spacing inside it does.
- The order of play moves on by one place at each corner. Who is told about what is shuffled, and
  everyone sees it.
- A line that's out of turn, isn't a phrase, isn't UTF-8 or is over 256 bytes is refused, and only its
  sender knows.
- Someone who joins a moving float watches, and drums from the next stretch. The crew is only told of
  them once it rests, and never if they've left by then. A sixth is turned away.
- If a drummer leaves mid-stretch, the stretch is dropped unrevealed, at no cost, and `go` deals a new
  street for it. Whenever someone leaves, the drummer in the last place moves into the gap.
- With no lanterns left, the parade still goes on. After the shrine, `go` starts another with all 40.
- A float is forgotten when its last drummer leaves.
- There's no clock on a turn. A player is disconnected after an hour without typing, once 64 KB of
  their crew's output is waiting for them, or if their connection takes none of it for a minute.
