# Reviews

## 2027-01-09, at 2ecf9ce

Two small bugs, and none in the answers, the swaps or closing up.

### What was tried

All of it was on the built site in Chromium, with real key and mouse events wherever those matter.

- 220 generated shows, against a model written from SPEC.md, TICKET.md and README.md. They had kept
  songs, protected songs, breaches, clean hours and locked queues. The answer, the offer, the
  preview's marks, the saved order and Undo all agreed. Of 167 swaps made, 52 closed a gap and 3
  left one open to avoid a breach.
- A live show with two tabs, a reload, a late Undo, a handover and midnight. Dragging a song while a
  swap is previewed. Corrected lengths. Blank and out-of-range numbers in the forms. Double-clicks.
- Names with odd dashes, quotes and letters, and sheets with odd separators and cells.
- Six shapes of a six-hour show after a day of songs. Each was answered within 0.3 s.
- Imports of 15,000 and 30,000 tracks, which were saved, and of 45,000, which the page said it
  couldn't save.

### Bugs

**1. A double-click on Forget also forgets the next listener's request.**

- Input: in the sample or a live show, pass on "Neon Orchard" for Jonah, "Heron" for Priya and
  "Seagull Summer" for Noor. Double-click the × beside Jonah's.
- Right: Priya's and Noor's stay, since the DJ only pointed at Jonah's. A double-click on the × of
  an aired song, a queued song or an announcement in the show's form removes just that one.
- Seen: only Noor's is left, and nothing says that Priya's went. It happens with the clicks 60, 120
  or 250 ms apart. One Undo brings back Priya's, but not after a reload.

**2. Resetting the sample loses a correction to the title, the version's name or the first artist.**

- Input: in the sample's Library, edit "Window Seat". Set its version to "Album version", add the
  artist Wren Adeyemi, and save. Then press **Reset the sample show**.
- Right: the play is still by Tomo Reyes & Wren Adeyemi. README.md says that a corrected track's
  plays count toward its new artists, and so do "its plays in a sample that's reset". They do if
  only the artist is added.
- Seen: the play is by Tomo Reyes alone again. If the first artist is changed instead, the play goes
  back to Tomo Reyes too, and the library has both "Window Seat"s. No live show's plays are affected.

### For the owner to decide

Each was seen, and could hurt a DJ. README.md already names the first five.

1. **A swap's gap stays open if closing it would cause a breach,** which the ticket doesn't ask for.
   Take its case 5, with the six songs by Ann, Zed, Yan, Bo, Ann and Di, and an artist limit of 1 in
   12 minutes. Dropping "Three" leaves 3:00 open at 09:09:00. The page says why once the swap is
   chosen, but not after the yes. A player that goes straight on then airs the breach anyway.
2. **Some guests get past the artist limit with no warning.** In the sample, a song by Mara Voss
   waits until 22:03:00. "Tide (with Mara Voss)" and "Drop ft Mara Voss" get "Play it now".
3. **"Ivy & Mara Voss" gets "Play it now" too,** with a warning that it counts as one artist.
4. **"6 Ft. Deep" is imported as "6", with the guest Deep,** and no warning.
5. **Correcting the length of the song on air changes no time, and the page doesn't say so.** Make
   "Window Seat" 4:54 in place of 3:54. A request is still told to start as it ends, at 21:42:50,
   which is a minute early.
6. **Once the next show is set up, no request can go in the one that's still on.** Set up 11:00 at
   09:00, and "Cold Chips" is told 11:03:00, though nothing is queued from 09:10:01.
7. **A sheet's albums are dropped without a word if their column has another heading.** Import
   `title,artists,album name,length,explicit` with the row `Plain Cut,Cy,Estuary,3:00,no`. The page
   says "Added 1 track", and then "Play it now". With the heading `album`, it waits until 22:52:10.
8. **"Estuary (Deluxe Edition)" doesn't count as the album "Estuary",** so a song from it gets "Play
   it now" in the same way. "Tide (Live)" does count as the song "Tide".
9. **A length of `03:45:00` is imported as 3 h 45 min, with no warning.** A spreadsheet that takes
   3:45 for a time of day may save it so. Every request for that song is then passed on.
