# Reviews

The owner has since settled the ten gaps below. Gaps 3 and 7 to 10 are mended, and 1, 2, 4, 5 and 6 stay as they are.

## 2027-01-06, at f67aaab

**No bug found.** I read the code, and tried these on the built server:
- 75,000 random moves and 3,623 corners, with joins and quits at any moment, against a model written for
  this review. Leans, lanterns, reveals, apprentices, turn order, `crew`, `book` and both reminders all
  agreed. Nobody else was sent anything for `crew`, a refused line or a watcher's arrival.
- Names that differ in case, accents or blanks. Control bytes, bytes that aren't UTF-8, CR LF, lines of 256
  and 257 bytes, a phrase split across output, and a half-closed connection.
- A drummer who floods their two-second turn with `crew`, `help`, blank lines or one endless line, reading
  the answers or not. Each turn ended at 2.0 s, and its drummer was told why.
- One crew for 20,000 stretches, in a steady 4 MB. A full town of 14,936 players, in 235 MB, with nearly
  5,000 floats timing out together, all within a second of their time.
- Up to 8,000 strangers joining and quitting one float at once. Its crew stayed on, and kept their book.
- Stopping the server mid-stretch, and a `--turn-seconds` that's out of range.

### For the owner to decide
I saw each of these. They look deliberate, but could trouble a player. The likeliest comes first.

1. **Mid-stretch, `crew` doesn't tell drummers whether their late friend is aboard,** which the ticket asks
   for. With three drummers and a watcher, a drummer sees three lines and "Two places are free, unless
   someone else has joined during this stretch". This is the open question in NOTES.md.
2. **Spare connections can still signal,** against rule 5, if the receiver has one too. On a moving float
   of three, a newcomer is Hare, or Turtle, or is turned away, by how many are watching. Turtle is told
   "You are Hare" the moment that Hare quits. No server could stop such friends from talking some other way.
3. **A drummer who drops off a full, moving float can't get back on until the corner.** They're told "That
   float already has five drummers. Try another name.", though the place is their own and will soon be free.
   Following that advice parts them from their friends.
4. **The book and the parade are lost when the last connection goes.** Friends who share one network, and
   all drop at once, come back to the first corner and an empty book. A restart does the same.
5. **A stranger who guesses a float's name** can read its book, type `go`, and take a part in the stretch.
   The crew can only get away under another name, which costs them their book.
6. **A leaver can be spotted before the corner.** If Carp quits before their turn, "Carp: KA" arrives in the
   same packet as Crane's phrase, which no person could manage. NOTES.md says that pauses aren't chat.

## 2027-01-06, at cfad5aa

**No bug found.** I read the code and the earlier tickets, and tried on the built server what the review
above doesn't mention:
- 360,000 stretches by crews of three to five, who spoke the language of src/language.tests knowing only the
  text that they were sent. None spilled. Streets and shuffles came up evenly, and a street showed no link to
  its shuffle or to the street before it.
- 12,000 wild corners, with leans from 45 left to 32 right. The picture, the sum, the advice on what could
  have saved it and the count at the shrine were all right, and each reveal fitted 80 columns.
- 1,500 last phrases, aimed within 2 ms of the end of the turn. Each time, either the phrase or the
  apprentice's was played, and the drummer and the crew were told the same.
- 14,900 floats at once, with short names and the longest. All were forgotten when their connections reset.
- A phrase typed a byte at a time, sent twice, or cut off by a disconnection. Commands sent along with `quit`,
  the game's output fed back to it, and names with invisible characters or 125 accents.
- Freezing the server for longer than a turn, a port that's in use, a restart on the same port, and IPv6.
- The real three-minute turn, and the real hour without typing: before joining, while hearing the crew, and
  partway through a short or overlong line. Each ended on the second, and its player was told why.

### For the owner to decide
I saw each of these too. None breaks a written rule, but each could trouble a player. The worst comes first.

7. **A stranger who knows a float's name can throw its whole crew off,** if the crew's connections are much
   slower than theirs. Three drummers rested after a corner, each reading steadily at 1 Mbit/s, while a
   stranger on the server's machine joined and quit about 6,600 times. Within 2 seconds all three had lost
   their places, for falling "too far behind the parade", and their book was gone when they came back. It
   follows from the 64 KB rule in NOTES.md, and goes further than gap 5.
8. **One caller can fill the town without joining a float.** On a server with room for 160, I opened 160
   connections and sent a blank line on each. A newcomer 20 seconds later was still told "The town is full".
   The server library's guide says that an Internet address may only hold half of the room, but one on a
   private network may hold it all.
9. **Names that look alike can still split a crew,** with no way to see why. `cat's` and `cat’s` are
   different floats. So are `マツリ` and `ﾏﾂﾘ`, a 🏮 with and without its invisible emoji selector, and `heron`
   with and without an arrow key's bytes after it.
10. **Some clients' `join` is refused.** With a Japanese keyboard's full-width space after `join`, the answer
    is "A drum can only say don, doko and ka". If a telnet client begins by negotiating options, its first
    line "isn't UTF-8", and has to be typed again.
