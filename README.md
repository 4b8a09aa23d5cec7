# Keep the Float Upright

A game for three to five friends on top of a festival float. Each of you knows one thing about the
street ahead. You can only warn each other by drumming, and every stroke rocks the float your way.

## Run it

    stet build
    tmp/main --listen 127.0.0.1:9000

Each player connects with any line-by-line client, such as `nc 127.0.0.1 9000` or telnet. To let other
machines in, listen on `0.0.0.0:9000`. Nothing is encrypted or saved.

## Play it

| Type | To |
|-|-|
| `join night heron` | Climb onto the float of that name. Friends type the same name, and so could a stranger who guesses it. |
| `go` | Start the next stretch, once three or more are aboard. |
| `don doko ka` | Drum a phrase of one to four syllables, in your turn. |
| `look`, `help`, `quit` | See your clue again, read the rules, or leave. |

Crane, Fox and Turtle stand on the left, and Carp and Hare on the right. On each of the route's eight
stretches, everyone gets a private clue and plays one phrase. The lean at the corner is the sum of:

| What | Pushes the tower |
|-|-|
| The turn and the slope (two clues) | Away from the turn: 1 uphill, 3 on the level, 5 downhill |
| The lean it already has | Up to 2 either way |
| The wind, with four or five drummers | 2 either way, or not at all |
| The crowd, with five drummers | 2 either way, or not at all |
| Each stroke | Toward its drummer's side: `ka` 1, `doko` 2, `don` 3 |

A lean of up to 1 is upright. Each step beyond that costs one of your 40 lanterns, and the parade goes
on. Then you all see what everybody knew. `don ka` and `ka don` weigh the same, but what they mean is
up to you. And the last drummer can only push one way, so leave them something to push back.

## How sure it is

Proved, for every street and phrase:
- The lean worked out at a corner is exactly the sum above, and every phrase weighs at least 1.
- A stretch takes phrases only in its order of play, and has no outcome to show until all have played.
- A drummer's view of a stretch is the same, whatever the other clues are.
- Nobody can manage alone: whatever your clue, any one choice of the whole crew's phrases spills on
  some street that fits it. The crew also spills on some street if nobody listens to anybody.
- Scoring a corner takes the lanterns given above, and moves on one corner whatever the lean. No
  phrase changes the crew, and three drummers can always start a resting float.

Tested on all 171,180 possible deals: every street can be survived. One drum language does it, with
each drummer using only their own clue and what they've heard. It's in src/language.tests (a spoiler).

Only tested: that every street gets dealt, that each drummer gets one turn and a different clue, that
each view goes to the right player, that the text and the picture match what was worked out, and that
nothing but phrases reaches the crew. So are joining, leaving, races and slow clients. test/run.stet
plays 40 full crews at once on the built server.

## The code

In src/, `phrase`, `place`, `street`, `stretch`, `route` and `parade` are the rules, and `fairness` has
proofs about them. `narration`, `recap`, `picture`, `words` and `help` write the text. `town` holds all
the floats, `talk` and `command` serve a connection, and `main` starts the server.
