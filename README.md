# Keep the Float Upright

A game for three to five friends on top of a festival float. Each of you knows one thing about the
street ahead. You can only warn each other by drumming, and every stroke rocks the float your way.

## Run it

    stet build
    tmp/main --listen 127.0.0.1:9000

Each player connects with any line-by-line client, such as `nc 127.0.0.1 9000` or telnet. To let other
machines in, listen on `0.0.0.0:9000`. Nothing is encrypted or saved.

A turn lasts three minutes at most. `--turn-seconds N` sets another length, from 1 to 600.

The town holds as many connections as the machine's memory and open files allow. When it's full, one that
hasn't joined a float, and has been quiet for five seconds, gives way to a newcomer. Nobody aboard a float ever
does. So callers who join floats, or keep typing, can still fill the town.

## Play it

| Type | To |
|-|-|
| `join night heron` | Climb onto the float of that name. Friends type the same name, and so could a stranger who guesses it. |
| `go` | Start the next stretch, once three or more are aboard. |
| `don doko ka` | Drum a phrase of one to four syllables, in your turn. |
| `crew` | See who stands where, when they play, and how many places are free. |
| `book`, `book slope` | Read your float's phrase book, or all that it has on one topic. |
| `look`, `help`, `quit` | See your clue and reminders again, read the rules, or leave. |

A stretch that has begun always reaches its corner. If you leave before you've played, or run out of time
and are disconnected, an apprentice plays one `ka` for you. Your crew isn't told until the corner.
If you drop off a full float while it's moving, join it again after the corner.

Two names are the same if they differ only in case (so `ß` is `ss`), in the blanks around and between their
words, or in whether an accent was typed with its letter or after it. Names that only look alike are different
floats: `cat's` and `cat’s`, `マツリ` and `ﾏﾂﾘ`, or `night heron` and `nightheron`. So whoever starts a float is
told that it's new. If you expected friends there, quit and try again in plain letters. A name with a control
character, such as an arrow key sends, is refused.

There's no vote to remove anyone. A crew with an unwelcome stranger picks another name. A float takes at
most 20 joins in any five seconds, so nobody can drown its crew in comings and goings. If it's busy, try again
in a few seconds.

Crane, Fox and Turtle stand on the left, and Carp and Hare on the right. On each of the route's eight
stretches, everyone gets a private clue and plays one phrase. The lean at the corner is the sum of:

| What | Pushes the tower |
|-|-|
| The turn and the slope (two clues) | Away from the turn: 1 uphill, 3 on the level, 5 downhill |
| The lean it already has | Up to 2 either way |
| The wind, with four or five drummers | 2 either way, or not at all |
| The crowd, with five drummers | 2 either way, or not at all |
| Each stroke | Toward its drummer's side: `ka` 1, `doko` 2, `don` 3 |

A lean of up to 1 is upright. Each step beyond that costs one of your 40 lanterns, and the parade goes
on. Then you all see what everybody knew. `don ka` and `ka don` weigh the same, but what they mean is
up to you. And the last drummer can only push one way, so leave them something to push back.

### Your crew

Anyone aboard can type `crew` at any time, and nobody else knows. At rest, with three or more aboard, it
gives the order that `go` would use:

    Crane         front left   plays third
    Carp (you)    front right  plays first
    Fox           back left    plays second
    Two places are free.

While the float moves, it says who has played, who is playing now and who is still to play. A watcher also
sees themselves, and any watcher in an earlier place. Nobody sees any more of who has come or gone until the
corner, since that could be used as chat.

### The phrase book

Each float keeps a book of its drum language, for as long as anyone is aboard. At each corner, every phrase
is entered under the clue that its drummer had, except an apprentice's `ka` and the last of the stretch.
Each clue keeps its latest six entries, so old habits fade. Nobody can write in the book or clear it.

Anyone aboard can type `book` at any time, and nobody else knows. It shows each clue's latest three phrases:

    slope level     don doko
    slope downhill  don ka don | don ka
    turn  left      doko

`book slope`, `book turn`, `book tower`, `book wind` and `book crowd` show all of that topic's entries, each
with its drummer's place and whether the corner was upright or a spill.

The book also reminds you as you play. With your clue, you alone see its latest three phrases, unless you're
last. And with each phrase but the last, everyone sees which clues on that drummer's topic have been played
with the same opening. It goes by the longest opening that's in the book:

    Carp: DON DON  (6 right; drums so far: 5 right)
      We've opened with "don" before, when the slope was:
        downhill (twice), level (once)

That's history, and may mislead. This time, Carp may be trying to say uphill.

## How sure it is

A *move* is anything that a player does on a float, such as joining, drumming or looking. The float answers
with *letters*: facts, such as a clue or a phrase, each addressed to one player. The proofs reach as far as
those letters. Putting them into words and onto the right connection is only tested.

Proved, for every street, phrase and order of moves:
- **The lean** in a corner's letters is exactly the sum above, and every phrase weighs at least 1.
- **A deal is fair.** Each drummer gets one turn and a topic of their own, and nothing pushes the tower
  that nobody is told about. A phrase is taken if it's its drummer's turn, and otherwise changes nothing.
- **Clues are true.** `go` sends each drummer their own, and `look` repeats it with every phrase so far.
  The whole crew is sent each phrase, and then the same reveal of the real street.
- **Clues are secret.** Until the last phrase, no letter or refusal that you get depends on anyone else's
  clue, whatever moves are made. Everyone does see who has which topic, and it's only tested that this
  says nothing about the street.
- **Watchers are silent.** A moving float's drummers are sent nothing when someone joins, or when a
  watcher leaves.
- **Leaving dodges nothing.** A moving float keeps its street and every phrase until its corner, which is
  the only way for a stretch to end. An apprentice can play in a leaver's turn and no other, and the
  corner is judged as if the leaver had played `ka`.
- **Leavers go unseen.** A drummer who leaves mid-stretch keeps their place, and no letter is sent. Until
  the last phrase, everyone's letters are the same as if they had stayed and played `ka`.
- **The book is true.** It starts empty, and only changes at a corner, in the move that sends the reveal.
  It gains just the phrases that drummers played, apart from the last, each with their place, under their
  real clue and with how the corner went. Each clue keeps its latest six.
- **The book is quoted faithfully.** `book` answers only its reader, and changes nothing. `book TOPIC` has
  all of that topic's entries. Any clue that plain `book` shows has its latest three phrases. So does the
  reminder with your clue, unless you're last to play. Each count in a phrase's reminder is right.
- **The book keeps secrets, and steers nothing.** Until the last phrase, neither the book nor a reminder
  depends on anyone else's clue, or on who has left. What's in the book never changes a street, a phrase, a
  turn or a lantern.
- **`crew` is right about who plays when.** It answers only its reader, and changes nothing. At rest, it
  lists everyone, and with three or more it gives the order that `go` uses. On a moving float, it says which
  drummers have played, are playing and are still to play, counting a leaver's apprentice as the leaver.
- **`crew` carries no signal to a drummer.** On a moving float, it depends on no clue, and a drummer's
  answer doesn't show who has joined or left. A watcher's also shows the watchers in earlier places.
- **A full float's refusal** changes nothing on it, and is the same whether or not a drummer has left. It only
  advises another name if all five are still aboard.
- **The count of joins** lets one through exactly when it wouldn't be the 21st in five seconds, and leaves out
  those that it refuses. That the town asks it about every join, and heeds it, is only tested.
- **Each deal is seeded** with 64 fresh bits from the system's random source.
- **Nobody can manage alone.** Whatever your clue, any one choice of the whole crew's phrases spills on
  some street that fits it. The crew also spills on some street if nobody listens to anybody.
- **A spill costs only lanterns.** A corner takes the number given above, and the float moves on with
  everyone who hasn't left, whatever the lean. Nothing else changes a float's lanterns, until `go` starts
  a new parade after the shrine. Three drummers can always start a resting float.

The proofs leave three gaps:
- **Timing.** They cover what a letter says, and not when it comes. A drummer can signal by pausing, and a
  crew may guess that someone has left, since an apprentice plays at once.
- **Spare connections.** They take each connection as a player. Someone who joins a moving float can tell
  from their place how many are watching, so two drummers with spare connections could signal that way.
- **Crashes.** It's only tested that no move crashes. One that did would be undone, and its player
  disconnected. A crash just as a turn ran out would leave that turn with no time limit.

Tested on all 171,180 possible deals: every street can be survived by a crew who all play. One drum
language does it, with each drummer using only their own clue and what they've heard. It's in
src/language.tests (a spoiler).

Checked as the server runs: a phrase has one to four strokes, nobody joins a float twice, a move by someone
who isn't aboard is ignored, and nothing but `ka` is played from a leaver's place.

Only tested:
- That a seed turns into an unpredictable deal: every street comes up, the topics are shuffled, and
  with three drummers every street comes up with every shuffle. The exact odds aren't checked.
- Who takes a leaver's place, what the crew is told about who came and went and about apprentices, and
  the reason given for a refusal. Every letter and refusal is compared with a plain model, in
  src/model.tests.
- The book's order, and that its summary leaves no clue out. That a phrase's reminder is there when it
  should be, has the longest opening and every clue for it, and puts the most first. The model checks these.
- That the book and the reminders fit 80 columns, and a full summary 24 lines.
- That `crew` fits seven lines of 80 columns, makes no turn longer, and counts the free places. On a moving
  float, that count includes the place of any watcher whom you aren't shown.
- That a busy float's refusal changes nothing and reaches nobody else, and that no pattern of comings and
  goings cuts off a drummer who reads 1 KB a second. test/visits.stet tries 2,000 visits on the built server.
- Who gives way in a full town, and what they're told.
- That whoever starts a float, and nobody else, is told that it's new.
- That the town has an apprentice play as soon as it's a leaver's turn.
- The turn clock: that a turn ends on time whatever anyone does, that its drummer is warned, told why and
  disconnected, and that a phrase at the last moment is never played along with the apprentice's.
  test/stall.stet has 40 full crews stall at once on the built server.
- That the town keeps each float, its lanterns and its book while anyone is aboard, that a move goes to
  its player's own float, and that each letter reaches its own player and nobody else.
- That the text and the picture say what the letters do. Every clue is checked word for word.
- That no typed text reaches another player. A letter can't hold text, and tests check that a refused line
  reaches nobody.
- Reading commands, names, blanks and telnet's requests, races, long lines, and silent or slow clients.
  test/run.stet plays 40 full crews at once on the built server.

## The code

In src/, `phrase`, `place`, `street`, `stretch`, `route`, `book`, `roll_call` and `parade` are the rules, and
`fairness`, `secrecy`, `book_steers_nothing` and `go_follows_the_roll` have proofs about them. `narration`,
`recap`, `book_text`, `roll_call_text`, `picture`, `words` and `help` write the text.
`town` holds all the floats, `turn_clock` times their turns, and `join_limit` counts their joins. `talk`,
`line_reader` and `command` serve a connection, and `main` starts the server.
