# Reviews

## 2027-01-09, at 2ecf9ce

Two small bugs, and none in the answers, the swaps or closing up.

### What was tried

All of it was on the built site in Chromium, with real key and mouse events wherever those matter.

- 220 generated shows, against a model written from SPEC.md, TICKET.md and README.md. They had kept
  songs, protected songs, breaches, clean hours and locked queues. The answer, the offer, the
  preview's marks, the saved order and Undo all agreed. Of 167 swaps made, 52 closed a gap and 3
  left one open to avoid a breach.
- A live show with two tabs, a reload, a late Undo, a handover and midnight. Dragging a song while a
  swap is previewed. Corrected lengths. Blank and out-of-range numbers in the forms. Double-clicks.
- Names with odd dashes, quotes and letters, and sheets with odd separators and cells.
- Six shapes of a six-hour show after a day of songs. Each was answered within 0.3 s.
- Imports of 15,000 and 30,000 tracks, which were saved, and of 45,000, which the page said it
  couldn't save.

### Bugs

**1. A double-click on Forget also forgets the next listener's request.**

- Input: in the sample or a live show, pass on "Neon Orchard" for Jonah, "Heron" for Priya and
  "Seagull Summer" for Noor. Double-click the × beside Jonah's.
- Right: Priya's and Noor's stay, since the DJ only pointed at Jonah's. A double-click on the × of
  an aired song, a queued song or an announcement in the show's form removes just that one.
- Seen: only Noor's is left, and nothing says that Priya's went. It happens with the clicks 60, 120
  or 250 ms apart. One Undo brings back Priya's, but not after a reload.

**2. Resetting the sample loses a correction to the title, the version's name or the first artist.**

- Input: in the sample's Library, edit "Window Seat". Set its version to "Album version", add the
  artist Wren Adeyemi, and save. Then press **Reset the sample show**.
- Right: the play is still by Tomo Reyes & Wren Adeyemi. README.md says that a corrected track's
  plays count toward its new artists, and so do "its plays in a sample that's reset". They do if
  only the artist is added.
- Seen: the play is by Tomo Reyes alone again. If the first artist is changed instead, the play goes
  back to Tomo Reyes too, and the library has both "Window Seat"s. No live show's plays are affected.

### For the owner to decide

Each was seen, and could hurt a DJ. README.md already names the first five.

1. **A swap's gap stays open if closing it would cause a breach,** which the ticket doesn't ask for.
   Take its case 5, with the six songs by Ann, Zed, Yan, Bo, Ann and Di, and an artist limit of 1 in
   12 minutes. Dropping "Three" leaves 3:00 open at 09:09:00. The page says why once the swap is
   chosen, but not after the yes. A player that goes straight on then airs the breach anyway.
2. **Some guests get past the artist limit with no warning.** In the sample, a song by Mara Voss
   waits until 22:03:00. "Tide (with Mara Voss)" and "Drop ft Mara Voss" get "Play it now".
3. **"Ivy & Mara Voss" gets "Play it now" too,** with a warning that it counts as one artist.
4. **"6 Ft. Deep" is imported as "6", with the guest Deep,** and no warning.
5. **Correcting the length of the song on air changes no time, and the page doesn't say so.** Make
   "Window Seat" 4:54 in place of 3:54. A request is still told to start as it ends, at 21:42:50,
   which is a minute early.
6. **Once the next show is set up, no request can go in the one that's still on.** Set up 11:00 at
   09:00, and "Cold Chips" is told 11:03:00, though nothing is queued from 09:10:01.
7. **A sheet's albums are dropped without a word if their column has another heading.** Import
   `title,artists,album name,length,explicit` with the row `Plain Cut,Cy,Estuary,3:00,no`. The page
   says "Added 1 track", and then "Play it now". With the heading `album`, it waits until 22:52:10.
8. **"Estuary (Deluxe Edition)" doesn't count as the album "Estuary",** so a song from it gets "Play
   it now" in the same way. "Tide (Live)" does count as the song "Tide".
9. **A length of `03:45:00` is imported as 3 h 45 min, with no warning.** A spreadsheet that takes
   3:45 for a time of day may save it so. Every request for that song is then passed on.

## 2027-01-09, a second review, at 7236d23

One bug, in the form for a track. The code hasn't changed since the review above, and its bugs and
points aren't repeated here.

### What was tried

All of it was on the built site in Chromium, with real key and mouse events wherever those matter.

- Typing in each form and in the search, the passed-on list, and the gaps that README.md names and
  the first review didn't list.
- Storage that's full, blocked or damaged. A tab that was frozen, or left and come back to.
- Sheets that were cut short, doubled or in other encodings, and an export that was imported again.
- Both changes of summer time in a live show, and then the new show that the warning asks for.
  Dragging a song while the next one starts. A screen 360 pixels wide.
- 1,800 random steps in 12 shows. There was no error, the totals always added up, and each show was
  the same after a reload.
- Searching, queueing and correcting in a library of 30,000 tracks. Each took a second or less.

### Bugs

**1. Typing an artist's whole name and pressing Enter can credit another artist.** The song then
gets past the artist limit.

- Input: at 09:00, start a two-hour show with the example limits, and import this sheet. Queue "One"
  and "Two". At 09:07, press **Add a new song**. Give it the title "Three", type `Queen` in Artists
  and press Enter. Give it the length 3:00, and save.

  ```csv
  title,artists,length,explicit
  Go,Queens of the Stone Age,3:00,no
  One,Queen,3:00,no
  Two,Queen,3:00,no
  ```

- Right: it's by Queen, which is just what was typed and is an artist in the library. The limit is
  2 in 60 minutes, so it waits until 10:03:00. That's the answer if a comma is typed for Enter.
- Seen: it's by Queens of the Stone Age, and gets "Play it now". Saying yes queues a third Queen
  song in a row, at 09:09:00, and no breach is marked. The wrong name does show in the form, and
  beside the version.
- In the sample, `Yes` and Enter gives Tomo Reyes. And if six earlier artists have "ann" in their
  names, typing `Ann` doesn't offer the library's Ann at all.

### For the owner to decide

Each was seen, and could hurt a DJ. README.md already names the last six.

1. **The search says "That isn't in the library" of songs that are.** It does for `dont stop` when
   the library has "Don't Stop", for `Tide feat. Bo` when it was imported just so, and for `Mara
   Voss - Neon Orchard`. A DJ who then adds "Dont Stop" gets "Play it now", a minute after "Don't
   Stop" ended.
2. **A limit that can't be read is dropped without a word.** Type `4h` or `10080` as the song
   limit's minutes, and press Tab. The field goes back to 180.
3. **Some shared credits in a sheet get past the artist limit with no warning.** In the sample, a
   song by `Ann;Mara Voss` waits until 22:03:00. It gets "Play it now" if the cell is `Ann | Mara
   Voss` or `Ann × Mara Voss`, or has a name on each of two lines.
4. **A passed-on request with no listener's name is easily lost.** Pass on "Heron", and then its
   Extended mix, and only the second is listed. Queue the Original from the Library, and that goes
   too. Nothing says so either time.
5. **A new show drops an accepted request for good.** Queue "Heron" for Priya in a 09:00 show, and
   start that show again, as you must to change its announcements. The form says only "1 queued
   song is dropped and none kept". It isn't passed on, and there's no Undo.
6. **Opening the sample puts its 37 made-up tracks back in a station's own library,** and they stay
   for the next live show. The question that's asked first doesn't mention the library.
7. **A double-click on Queue queues the song twice in a long show.** In four hours from 09:00, "Cold
   Chips" goes on at 09:03:00 and 12:03:00, and the next song from the Library at 12:05:44. Each
   time is given in a toast.
8. **A kept song can be pushed over the last show's news, with no warning.** At 09:52 in a two-hour
   show from 09:00, queue "Small Hours", "Cold Chips" and "Pocket Money", and set up 11:00. The
   10:00 news leaves the running order. Correct "Cold Chips" to 3:44, and "Pocket Money" runs until
   10:00:55.
9. **A song that ran into the news between two shows can't be logged in either,** so no limit counts
   it. "Marigold" at 09:58:00 is refused by the show that ends at 10:00, and by the next.
10. **"10,000 Maniacs" is saved by the form as "10" and "000 Maniacs",** with no warning. It gets
    "Play it now" straight after two of the band's imported songs.
11. **`Ann; Ft. Mara Voss` doesn't count toward Mara Voss,** and gets "Play it now" with no warning.
12. **Deleting a track and importing it with a second artist leaves its play as it was.** The page
    says "Added 1 track", and that artist then gets a third song in a row.
13. **Different songs can hold each other back.** After Ann's and Bo's "Greatest Hits", a song from
    Cy's is passed on. So is "Suite (Part 2)" if "Suite (Part 1)" is queued.
