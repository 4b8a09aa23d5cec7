# Notes

## Rules that must always hold
1. The lean is exactly the street plus the strokes played, each toward its drummer's side.
2. Every street can be survived by a crew who all play, each knowing only their own clue and what
   they've heard.
3. No one drummer is told enough to manage alone.
4. Until the corner, only I see my clue, and nothing that I'm shown depends on anyone else's clue, or on
   which drummers have left. That includes the book, the reminders and a refused join. After the corner,
   everyone sees what everybody knew. No earlier street or reveal gives a clue away.
5. There is no chat: until the corner, all that my crew gets from me is one phrase in my turn, even if
   I leave. This rule takes each connection as one player.
6. A spill costs lanterns and nothing else.
7. A stretch that has begun reaches its corner, on the street that was dealt. Leaving or stalling never
   gets a crew a corner that playing `ka` wouldn't have.
8. No drummer can hold up a moving float for longer than one turn, whatever they type.
9. Every entry in a phrase book is a phrase that a drummer on that float really played, under the clue
   that they really had, and a reveal has already shown both.
10. The book never changes a street, a lean, a lantern or a turn.
11. `crew`, `book` and a refused join change nothing, and nobody else knows of them.
12. The order that `crew` gives at rest is the one that `go` then uses, unless someone comes or goes
    first.
13. While I'm aboard and keep reading, at about 1 KB a second or more, nobody else's coming and going
    can get me disconnected.

## Other rules that a player would notice
These are the ones that SPEC.md and README.md don't give.

### The street
- The float only tips left and right.
- How far the tower already leans is dealt afresh with each street, and doesn't carry over.
- The lean is judged at the corner, and never in the middle of a stretch.
- Pauses aren't chat, so phrases sound when they're played, and not on a fixed beat.
- The order of play moves on by one place at each corner. Who is told about what is shuffled, and
  everyone sees it.
- With no lanterns left, the parade still goes on. After the shrine, `go` starts another with all 40.

### Lines
- Any run of blanks (Unicode's white space) counts as one space, anywhere in a line.
- A line that's out of turn, isn't a phrase, isn't UTF-8 or is over 256 bytes is refused, and only its
  sender knows.
- Telnet's option requests (FF, one of FB to FE, and any byte) are ignored at the start of a line, and get no
  answer. They count toward its 256 bytes.
- Output never waits for the end of a line that a player is sending, however long it is.

### Joining
- Drummers are named for their places, since a chosen name could carry chat. A float's name is never
  shown.
- Someone who joins a moving float watches, and drums from the next stretch. The crew is only told of
  them once it rests, and never if they've left by then.
- A sixth is turned away. A resting float advises another name. A moving one says to join again after the
  corner if they dropped off it, whether or not anyone has.
- A float that's both busy and full says that it's full. Whoever is refused stays connected, and their join
  doesn't count toward the 20.
- A float is forgotten, with its count of joins, as soon as nobody is connected to it, even mid-stretch.

### Leaving
- When a drummer leaves mid-stretch, a phrase that they've played stands. If they haven't played, their
  apprentice plays from their place as soon as it's their turn. Their place stays taken until the corner, and
  counts toward the five, and nobody else is given its clue.
- The reveal says for whom an apprentice played. Then watchers are announced, and leavers climb down, from
  the last place to the first. Whenever someone climbs down, the drummer in the last place fills the gap.

### Time limits and disconnections
- The prompt for a turn, and `help`, say how long a turn is. That drummer alone is warned, once, when
  three quarters of it have gone.
- A turn's time runs from its start, and only a phrase that's taken, or the drummer's leaving, ends it
  early. When it runs out, they're told why and disconnected, and have left. They may connect again. A
  phrase that arrives just then is played, or else the apprentice's is. A resting float has no clock.
- A player is also disconnected after an hour without typing, once 64 KB of their crew's output is
  waiting for them, or if their connection takes none of it for a minute.
- A caller who gives way in a full town is told why, and disconnected. In a rush, one who has never sent
  anything may have to give way before their five seconds are up. One who has stopped reading, with replies
  still to be sent, may keep their room until their minute is up.

### The phrase book
- A leaver's own phrase goes into the book, and so does a repeat. An entry has its drummer's place in that
  stretch.
- Whenever a reveal puts the first entries into the book, it ends with a line about `book`.
- The book's order is slope, turn, tower, wind, crowd. Slopes run from uphill to downhill, and the other
  clues from left to right, with straight or no push in the middle.
- Anything but one topic after `book` is refused with the five topics, and someone who hasn't joined is also
  told how to.
- A phrase's reminder counts its entries by clue. The most come first, and ties go in the book's order. It's
  worded as history, and never as what the street is now. An apprentice's `ka` gets one too.
- A reminder with nothing in it isn't shown. A watcher who joins sees those for the phrases so far.

### `crew`
- With any other word, `crew` is refused as a bad phrase is.
- Mid-stretch, `crew` shows a leaver as if they had stayed, and an apprentice's `ka` as their having
  played. It counts an unseen watcher's place as free, and so always adds that someone else may have
  joined, unless it shows all five.
