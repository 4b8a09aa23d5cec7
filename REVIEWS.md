# Reviews

## 2027-01-06, at f67aaab

**No bug found.** I read the code, and tried these on the built server:
- 75,000 random moves and 3,623 corners, with joins and quits at any moment, against a model written for
  this review. Leans, lanterns, reveals, apprentices, turn order, `crew`, `book` and both reminders all
  agreed. Nobody else was sent anything for `crew`, a refused line or a watcher's arrival.
- Names that differ in case, accents or blanks. Control bytes, bytes that aren't UTF-8, CR LF, lines of 256
  and 257 bytes, a phrase split across output, and a half-closed connection.
- A drummer who floods their two-second turn with `crew`, `help`, blank lines or one endless line, reading
  the answers or not. Each turn ended at 2.0 s, and its drummer was told why.
- One crew for 20,000 stretches, in a steady 4 MB. A full town of 14,936 players, in 235 MB, with nearly
  5,000 floats timing out together, all within a second of their time.
- Up to 8,000 strangers joining and quitting one float at once. Its crew stayed on, and kept their book.
- Stopping the server mid-stretch, and a `--turn-seconds` that's out of range.

### For the owner to decide
I saw each of these. They look deliberate, but could trouble a player. The likeliest comes first.

1. **Mid-stretch, `crew` doesn't tell drummers whether their late friend is aboard,** which the ticket asks
   for. With three drummers and a watcher, a drummer sees three lines and "Two places are free, unless
   someone else has joined during this stretch". This is the open question in NOTES.md.
2. **Spare connections can still signal,** against rule 5, if the receiver has one too. On a moving float
   of three, a newcomer is Hare, or Turtle, or is turned away, by how many are watching. Turtle is told
   "You are Hare" the moment that Hare quits. No server could stop such friends from talking some other way.
3. **A drummer who drops off a full, moving float can't get back on until the corner.** They're told "That
   float already has five drummers. Try another name.", though the place is their own and will soon be free.
   Following that advice parts them from their friends.
4. **The book and the parade are lost when the last connection goes.** Friends who share one network, and
   all drop at once, come back to the first corner and an empty book. A restart does the same.
5. **A stranger who guesses a float's name** can read its book, type `go`, and take a part in the stretch.
   The crew can only get away under another name, which costs them their book.
6. **A leaver can be spotted before the corner.** If Carp quits before their turn, "Carp: KA" arrives in the
   same packet as Crane's phrase, which no person could manage. NOTES.md says that pauses aren't chat.
