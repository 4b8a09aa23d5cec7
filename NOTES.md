# Notes

## Open question
How slowly may someone read, and still "keep reading" in rule 14? At 20 joins in five seconds, comings and goings
send each drummer up to about 1 KB a second. It's taken to mean keeping up with that, so a slower reader can
still fall 64 KB behind.

## Rules that must always hold
1. The lean is exactly the street plus the strokes played, each toward its drummer's side.
2. Every street can be survived by a crew who all play, each knowing only their own clue and what
   they've heard.
3. No one drummer is told enough to manage alone.
4. Until the corner, only I see my clue. After it, everyone sees what everybody knew. No earlier
   street or reveal gives a clue away.
5. There is no chat: until the corner, all that my crew gets from me is one phrase in my turn, even if
   I leave. This rule takes each connection as one player.
6. A spill costs lanterns and nothing else.
7. A stretch that has begun reaches its corner, on the street that was dealt. Leaving or stalling never
   gets a crew a corner that playing `ka` wouldn't have.
8. No drummer can hold up a moving float for longer than one turn.
9. Every entry in a phrase book is a phrase that a drummer on that float really played, under the clue
   that they really had, and a reveal has already shown both.
10. Until the corner, nothing that the book or a reminder shows me depends on anyone else's clue, or on
    who has left.
11. The book never changes a street, a lean, a lantern or a turn.
12. `crew` changes nothing. Nobody else knows that I typed it, and no turn gets longer.
13. The order that `crew` gives at rest is the one that `go` then uses, unless someone comes or goes
    first.
14. While I'm aboard and keep reading, nobody else's coming and going can get me disconnected.
15. A refused join changes nothing, and never shows whether a drummer has left mid-stretch.

## Other rules that a player would notice
- The float only tips left and right. Every place around the top is on one of those sides.
- The slope is uphill, level or downhill, and sets how hard the turn throws the tower.
- How far the tower already leans is dealt afresh with each street, and doesn't carry over.
- The lean is judged at the corner, and never in the middle of a stretch.
- Pauses aren't chat, so phrases sound when they're played, and not on a fixed beat.
- Drummers are named for their places, since a chosen name could carry chat. A float's name is never
  shown.
- Any run of blanks (Unicode's white space) counts as one space, anywhere in a line, and so inside a name too.
- Whoever starts a float is told, once, that it's new, and what to do if they expected friends. Nobody else is.
- The order of play moves on by one place at each corner. Who is told about what is shuffled, and
  everyone sees it.
- A line that's out of turn, isn't a phrase, isn't UTF-8 or is over 256 bytes is refused, and only its
  sender knows.
- Telnet's option requests (FF, one of FB to FE, and any byte) are ignored at the start of a line, and get no
  answer. They count toward its 256 bytes.
- Someone who joins a moving float watches, and drums from the next stretch. The crew is only told of
  them once it rests, and never if they've left by then.
- A sixth is turned away. A resting float advises another name. A moving one says to join again after the
  corner if they dropped off it, whether or not anyone has.
- A float takes at most 20 joins in any five seconds. Anyone beyond that is told that it's busy, or that it's
  full if it is, and stays connected. A refused join doesn't count, and a forgotten float's count goes with it.
- When a drummer leaves mid-stretch, a phrase that they've played stands. If they haven't played, an
  apprentice plays one `ka` from their place as soon as it's their turn. Nobody is told until the corner.
  Their place stays taken, and counts toward the five, and nobody else is given its clue.
- The reveal says for whom an apprentice played. Then watchers are announced, and leavers climb down, from
  the last place to the first. Whenever someone climbs down, the drummer in the last place fills the gap.
- With no lanterns left, the parade still goes on. After the shrine, `go` starts another with all 40.
- A float is forgotten as soon as nobody is connected to it, even mid-stretch.
- The prompt for a turn, and `help`, say how long a turn is. That drummer alone is warned, once, when
  three quarters of it have gone.
- A turn's time runs from its start, and only a phrase that's taken, or the drummer's leaving, ends it
  early. When it runs out, they're told why and disconnected, and have left. They may connect again. A
  phrase that arrives just then is played, or else the apprentice's is. A resting float has no clock.
- A player is also disconnected after an hour without typing, once 64 KB of their crew's output is
  waiting for them, or if their connection takes none of it for a minute.
- When the town is full, a connection that hasn't joined a float, and has sent nothing for five seconds, gives
  way to a newcomer. It's told why, and disconnected. In a rush, one that has never sent anything may have to
  give way sooner. One that has stopped reading, with replies still to be sent, may keep its room until its
  minute is up. Nobody aboard a float ever gives way.
- Output never waits for the end of a line that a player is sending, however long it is.
- At each corner, each phrase goes into the float's book under its drummer's clue, with their place in
  that stretch and how the corner went. A leaver's own phrase goes in. An apprentice's doesn't, and nor
  does the last of the stretch. Each clue keeps its latest six, repeats included.
- The book lasts as long as its float. Nobody can write in it or clear it. Whenever a reveal puts the
  first entries into it, the reveal ends with a line about `book`.
- The book's order is slope, turn, tower, wind, crowd. Slopes run from uphill to downhill, and the other
  clues from left to right, with straight or no push in the middle.
- `book` shows each clue's latest three phrases, within 24 lines, and `book TOPIC` all of that topic's
  entries. Anyone aboard may read them at any time, and nobody else knows. Anything else after `book` is
  refused with the five topics, and someone who hasn't joined is also told how to.
- With their clue, a drummer alone is reminded of its latest three phrases, unless they're last to play.
- With each phrase but the last, an apprentice's too, everyone is reminded of the entries on that
  drummer's topic that share the longest opening with it, counted by clue. The most come first, and ties
  go in the book's order. It's worded as history, and never as what the street is now.
- A reminder with nothing in it isn't shown. `look` repeats both kinds, and a watcher who joins sees
  those for the phrases so far. No line of the book or a reminder is over 80 columns.
- `crew` has a line for each place that's taken, in the order of places, and then one on the free places.
  That's at most seven lines of 80 columns. With any other word, it's refused as a bad phrase is.
- Until the corner, `crew` only shows a watcher to themselves, and to a watcher in a later place.
- Mid-stretch, `crew` shows a leaver as if they had stayed, and an apprentice's `ka` as their having
  played. It counts an unseen watcher's place as free, and so always adds that someone else may have
  joined, unless it shows all five.
