# Keep the Float Upright

This is a game for three to five friends, who ride on top of a tall festival float and try to get its 40
lanterns round eight corners to the shrine. Each of you is told one thing about the street ahead, and nobody is
told enough. There's no chat. You can only warn each other by drumming, and every stroke rocks the float toward
your side. The fun is in inventing a drum language together, and a spill only costs lanterns.

## Start the server

    stet build
    tmp/main --listen 127.0.0.1:9000

Each player connects with any line-by-line client, such as `nc 127.0.0.1 9000` or telnet. To let other
machines in, listen on `0.0.0.0:9000`. Nothing is encrypted or saved.

A turn lasts three minutes at most. `--turn-seconds N` sets another length, from 1 to 600.

## Play a stretch

A *stretch* is one street and the corner at its end. To try one, connect from three terminals.

1. Type `join night heron` in each. You're named for your places, which are Crane, Carp and Fox, in that order.
2. Crane types `go`. The server deals a street, and gives each of you a private clue about it.
3. Each of you plays one phrase, in turn. Crane types `don ka`, Carp types `doko`, and Fox types `don ka`.

This is what Crane saw in one such game. The lines that Crane typed are marked with `$`.

    KEEP THE FLOAT UPRIGHT
    It's festival night in Yuragi. Three to five drummers ride the tall float.
    Each of you knows one thing about the street ahead, and can only drum it.
    But every stroke throws weight to your side. Type help for the rules.

    > Type join and a name for your float, the same one as your friends.
    $ join night heron
    You are Crane, at the front left of the float.
    Waiting for 2 more to join this float.
    This float is new. If your friends are already aboard, then the names differ:
    quit and try again, in plain letters.
    Carp climbs up to the front right.
    Waiting for 1 more to join this float.
    Fox climbs up to the back left.
    > 3 aboard. Anyone can type go to start down Ropemakers' Row.
    $ go

    === Ropemakers' Row (1 of 8), 40 lanterns lit ===
    Dusk. Two hundred haulers spit on their hands.
      1. Crane  (left)  knows which way the street slopes
      2. Carp   (right) knows where the haulers will turn
      3. Fox    (left)  knows how far the tower already leans
    Only you know: the street runs downhill.
    The turn will throw the tower by 5, but you don't know which way.

    > Your turn, Crane.
      Play 1 to 4 syllables. They push left: ka=1 doko=2 don=3.
      A turn lasts three minutes at most.
    $ don ka
    Crane: DON KA  (4 left; drums so far: 4 left)
    Carp lifts the sticks...
    Carp: DOKO  (2 right; drums so far: 2 left)
    Fox lifts the sticks...
    Fox: DON KA  (4 left; drums so far: 6 left)

    --- The corner! ---
                                __/\__
                           '-~~========~~-'
                          \o/\o/         \o/
                          ==================
                             |OOOOOOOOOO|
                             |OOOOOOOOOO|
                             |OOOOOOOOOO|
                             |OOOOOOOOOO|
                            [############]
                             (@)      (@)
    What everybody knew:
      Crane   the street runs downhill          don ka               4 left
      Carp    the haulers turn left             doko                 2 right
      Fox     the tower already leans 1 right   don ka               4 left
      turn 5 right + tower 1 right + drums 6 left
      = lean 0
    UPRIGHT! "Yoi-yasa!" A grandmother nods, once.
    Your phrase book has begun. Type book to read it, at any time.

    > 3 aboard. Anyone can type go to start down Eel Market.

The deal is random, so these lines will probably differ for you:
- The three numbered lines may share out the topics another way.
- "Only you know" gives your clue. A line of explanation follows it only for the slope or the turn.
- From the picture down to `UPRIGHT!`, the corner follows from the clues. The same phrases usually end in
  `SPILL!`, which adds lines on whether Fox could have saved it and how many lanterns were lost.

### How the float leans

The lean at the corner is the sum of these pushes:

| What | Pushes the tower |
|-|-|
| The turn and the slope (two clues) | Away from the turn: 1 uphill, 3 on the level, 5 downhill |
| The lean it already has | Up to 2 either way |
| The wind, with four or five drummers | 2 either way, or not at all |
| The crowd, with five drummers | 2 either way, or not at all |
| Each stroke | Toward its drummer's side: `ka` 1, `doko` 2, `don` 3 |

Crane, Fox and Turtle stand on the left, and Carp and Hare on the right.

A lean of up to 1 is upright. Each step beyond that costs one of your 40 lanterns, and the parade goes
on. Then you all see what everybody knew. `don ka` and `ka don` weigh the same, but what they mean is
up to you. And the last drummer can only push one way, so leave them something to push back.

### What you can type

| Type | To |
|-|-|
| `join night heron` | Climb onto the float of that name. Friends type the same name, and so could a stranger who guesses it. |
| `go` | Start the next stretch, once three or more are aboard. |
| `don doko ka` | Drum a phrase of one to four syllables, in your turn. |
| `crew` | See who stands where, when they play, and how many places are free. |
| `book`, `book slope` | Read your float's phrase book, or all that it has on one topic. |
| `look`, `help`, `quit` | See your clue and reminders again, read the rules, or leave. |

### Your crew

Anyone aboard can type `crew` at any time, and nobody else knows. It lists the places that are taken, in
order, and then counts the free ones. At rest, with three or more aboard, it gives the order that `go`
would use:

    Crane         front left   plays third
    Carp (you)    front right  plays first
    Fox           back left    plays second
    Two places are free.

While the float moves, it says who has played, who is playing now and who is still to play. A watcher also
sees themselves, and any watcher in an earlier place. Nobody sees any more of who has come or gone until the
corner, since that could be used as chat.

### The phrase book

Each float keeps a book of its drum language, for as long as anyone is aboard. At each corner, every phrase
is entered under the clue that its drummer had, except an apprentice's `ka` and the last of the stretch.
Each clue keeps its latest six entries, so old habits fade. Nobody can write in the book or clear it.

Anyone aboard can type `book` at any time, and nobody else knows. It shows each clue's latest three phrases:

    slope level     don doko
    slope downhill  don ka don | don ka
    turn  left      doko

`book slope`, `book turn`, `book tower`, `book wind` and `book crowd` show all of that topic's entries, each
with its drummer's place and whether the corner was upright or a spill.

The book also reminds you as you play. With your clue, you alone see its latest three phrases, unless you're
last. And with each phrase but the last, everyone sees which clues on that drummer's topic have been played
with the same opening. It goes by the longest opening that's in the book:

    Carp: DON DON  (6 right; drums so far: 5 right)
      We've opened with "don" before, when the slope was:
        downhill (twice), level (once)

That's history, and may mislead. This time, Carp may be trying to say uphill.

### Joining and leaving

A stretch that has begun always reaches its corner. If you leave before you've played, or run out of time
and are disconnected, an apprentice plays one `ka` for you. Your crew isn't told until the corner.
If you drop off a full float while it's moving, join it again after the corner.

Two names are the same if they differ only in case (so `ß` is `ss`), in the blanks around and between their
words, or in whether an accent was typed with its letter or after it. Names that only look alike are different
floats: `cat's` and `cat’s`, `マツリ` and `ﾏﾂﾘ`, or `night heron` and `nightheron`. So whoever starts a float is
told that it's new. If you expected friends there, quit and try again in plain letters. A name with a control
character, such as an arrow key sends, is refused.

There's no vote to remove anyone. A crew with an unwelcome stranger picks another name. A float takes at
most 20 joins in any five seconds, so nobody can drown its crew in comings and goings. If it's busy, try again
in a few seconds.

The *town* is the whole server, with all of its floats. It holds as many connections as the machine's memory
and open files allow. When it's full, one that hasn't joined a float, and has been quiet for five seconds,
gives way to a newcomer. Nobody aboard a float ever does. So callers who join floats, or keep typing, can
still fill the town.

## What is proved, and what is only tested

A *move* is anything that a player does on a float, such as joining, drumming or looking. The float answers
with *letters*. Each is a fact, such as a clue or a phrase, and is addressed to one player. What's proved below
holds for every street, phrase and order of moves, but the proofs only reach as far as those letters.

### The lean is exact, and a spill costs only lanterns

It's proved that:
- The lean at a corner is exactly the sum above, and every phrase weighs at least 1.
- A corner takes the lanterns given above, and the float moves on with everyone who hasn't left, whatever the
  lean. Nothing else changes its lanterns, until `go` starts a new parade after the shrine.
- Three drummers can always start a resting float.

### The deal is fair, and you need each other

It's proved that:
- Each drummer gets one turn and a topic of their own, and nothing pushes the tower that nobody is told about.
  A phrase is taken if it's its drummer's turn, and otherwise changes nothing.
- `go` sends each drummer their own true clue, and `look` repeats it with every phrase so far. The whole crew
  is sent each phrase, and then the same reveal of the real street.
- Nobody can manage alone. Whatever your clue, any one choice of the whole crew's phrases spills on some street
  that fits it. The crew also spills on some street if nobody listens to anybody.
- Each deal is seeded with 64 fresh bits from the system's random source.

It's only tested that:
- Every street can be survived by a crew who all play. That test tries all 171,180 possible deals with one drum
  language, in which each drummer uses only their own clue and what they've heard. The language is in
  src/language.tests, and is a spoiler.
- A seed turns into an unpredictable deal. Every street comes up, the topics are shuffled, and with three
  drummers every street comes up with every shuffle. The exact odds aren't checked.

### Your clue is secret, and there's no chat

It's proved that:
- Until the last phrase, no letter or refusal that you get depends on anyone else's clue, whatever moves are
  made. That includes `crew`, the book and its reminders.
- A moving float's drummers are sent nothing when someone joins, or when a watcher leaves. Nor does `crew` show
  them who has joined or left. It does show a watcher the watchers in earlier places.

It's only tested that:
- Who has which topic, which everyone sees, says nothing about the street.
- No typed text reaches another player. A letter can't hold text, and a refused line reaches nobody.

### A stretch reaches its corner, whoever leaves or stalls

It's proved that:
- A moving float keeps its street and every phrase until its corner, which is the only way for a stretch to end.
  An apprentice can play in a leaver's turn and no other, and the corner is judged as if the leaver had played
  `ka`.
- A drummer who leaves mid-stretch keeps their place, and no letter is sent. Until the last phrase, everyone's
  letters are the same as if they had stayed and played `ka`, and that includes the book and its reminders.

It's only tested that:
- The town has an apprentice play as soon as it's a leaver's turn.
- The right drummer takes a leaver's place, and the crew is told of apprentices, and of who came and went.
- A turn ends on time whatever anyone does, and its drummer is warned, told why and disconnected. A phrase at
  the last moment is never played along with the apprentice's.

### The book and `crew` tell the truth

It's proved that:
- `book` and `crew` answer only their reader, and change nothing. What's in the book never changes a street, a
  phrase, a turn or a lantern.
- The book starts empty, and only changes at a corner, in the move that sends the reveal. It gains just the
  phrases that drummers played, apart from the last, each with their place, under their real clue and with how
  the corner went. Each clue keeps its latest six.
- `book TOPIC` has all of that topic's entries. Any clue that plain `book` shows has its latest three phrases.
  So does the reminder with your clue, unless you're last to play. Each count in a phrase's reminder is right.
- At rest, `crew` lists everyone, and with three or more it gives the order that `go` uses. On a moving float,
  it says which drummers have played, are playing and are still to play, counting an apprentice as the leaver.

It's only tested that:
- The book is in order, and its summary leaves no clue out. A phrase's reminder is there when it should be, has
  the longest opening and every clue for it, and puts the most first.
- `crew` counts the free places. On a moving float, it includes the place of any watcher whom you aren't shown.
- The book, the reminders and `crew` fit 80 columns. A full summary fits 24 lines, and `crew` fits seven.

### You can get aboard, and stay there

It's proved that:
- A full float's refusal leaves its crew, stretch, lanterns and book as they were, and is the same whether or
  not a drummer has left. It only advises another name if all five are still aboard.
- The count of joins lets one through exactly when it wouldn't be the 21st in five seconds, and leaves out those
  that it refuses.

It's only tested that:
- A float asks that count about just the joins that it has room for, and heeds it. A busy float's refusal
  changes nothing, and reaches nobody else.
- No pattern of comings and goings cuts off a drummer who reads 1 KB a second.
- The right callers give way in a full town, and are told why.
- Whoever starts a float is told once that it's new, and nobody else is.
- The town keeps each float, its lanterns and its book while anyone is aboard.

### What you type and read is what the float gets and says

None of this is proved. It's only tested that:
- Commands, names, blanks, long lines and telnet's requests are read as they should be.
- A move goes to its player's own float, and each letter reaches its own player and nobody else, even with
  races and with silent or slow clients.
- The text and the picture say what the letters do, and a refusal gives the right reason. Every clue is checked
  word for word.

### What the proofs leave out

- They cover what a letter says, and not when it comes. A drummer can signal by pausing, and a crew may guess
  that someone has left, since an apprentice plays at once.
- They take each connection as a player. Someone who joins a moving float can tell from their place how many
  are watching, so two drummers with spare connections could signal that way.
- It's only tested that no move crashes. One that did would be undone, and its player disconnected. A crash
  just as a turn ran out would leave that turn with no time limit.
- Four rules are checked as the server runs. A phrase has one to four strokes, nobody joins a float twice, a
  move by someone who isn't aboard is ignored, and nothing but `ka` is played from a leaver's place.

## Find your way in the code

SPEC.md is the brief, and NOTES.md has the rules that must always hold. The modules are in src/.

| For | Read |
|-|-|
| The rules of the game | `parade` has the moves, and `letter` has what they tell the crew. They build on `phrase`, `place`, `street`, `stretch`, `route`, `book` and `roll_call`. |
| The proofs | Most claims stand beside their code, and `parade_terms` defines the parade's terms. The rest are in `fairness`, `secrecy`, `book_steers_nothing` and `go_follows_the_roll`. |
| The text | `narration` words the letters, with `recap`, `book_text`, `roll_call_text`, `picture` and `words`. `messages` has the welcome, the help, the warnings, the refusals and the goodbyes. |
| The shared state | `town` holds every `float`, which is a parade and its `join_limit`. `turn_clock` times their turns. |
| The connections | `main` starts the server, and `talk` serves each player. `line_reader` and `command` turn their bytes into a command or a `bad_line`. |

A module's tests are beside it. src/parade.tests compares every letter and refusal with the plain model in
src/model.tests. The tests in src/scenes/ run the whole server on a simulated network, with a file for each
subject. The scripts in test/ try the built server, where 40 full crews parade at once, 40 stall at once, and a
stranger visits 2,000 times. These two commands check everything:

    stet prove --thorough
    stet test --thorough --scripts
