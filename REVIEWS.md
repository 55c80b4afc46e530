# Reviews

## 2027-01-09, of 39c5b23

### What was tried

The built page, in Chromium, with real key and mouse events.

- About 2,400 random steps over 34 rehearsals: starts, results, resets, corrections, moves, swaps,
  latecomers, withdrawals, settings, Undo and reloads. After each, the seats, chances, match numbers
  and timetable matched a separate model, and no match came before its feeders or shared a table.
- The time fields, left by Enter, Escape and a click elsewhere. Bad settings and ratings, odd names
  and lists, double clicks, a drag, and a phone's width. No real phone or its time picker was tried.
- A real night across midnight, across the change to summer time, with the device's clock put back,
  and a week later. Two tabs, a save cut short, and full storage.
- 64 players, balanced and as a ladder, in anything from no households to one for them all. No step
  took more than about 2 seconds.

### Bugs, worst first

1. **Ctrl+Z after correcting a time keeps the correction, and takes back an earlier setting.**
   - Input: on the opening sample, type 2 in Tables and press Enter. Press Rehearse, +10 min and
     Start 2 matches. Select match 1, type 6:35 in Started at, and press Enter. The page says
     11:10 PM, 0% in time. Press Ctrl+Z, and then click match 2.
   - Right: match 1 starts at 6:40 again, and there are still 2 tables. README.md says that Ctrl+Z
     undoes a change, and that a typed time is one step for Undo.
   - Seen: match 1 still starts at 6:35, and the shop has **4 tables**, so the page says 9:52 PM,
     73% in time. There's no message, and the 4 tables are still there after a reload.
   - It happens on a real night too, and from Shop closes: type 50 in Match minutes and 11:00 in
     Shop closes, press Ctrl+Z and click a card, and Match minutes is 40. If no setting was typed
     earlier, Ctrl+Z does nothing. The Undo button works, and so does Escape and then Ctrl+Z.
2. **An extra space inside a household hides its housemates, and inside a name lets it in twice.**
   - Input: New night, with these lines. The second has two spaces in its name and its household.

         Ana Lee, 1500, Van Dyke
         Ana  Lee, 1500, Van  Dyke
         Bo
         Cy

   - Right: the list is refused, since README.md says that names differ. Or, if the page takes them
     for two people, it lists them as housemates, since it shows the same household for both.
   - Seen: two cards that both read "Ana Lee", "1500" and "Van Dyke", and no pair under Keep
     households apart.
3. **Undo after typing a closing time gives a time that was never meant.**
   - Input: on the opening sample, type 9:35 in Shop closes, a key at a time. Click Undo once.
   - Right: 10:00 PM, as it was before that one change.
   - Seen: 9:03 PM. Planned start also saves a step at each key.

### For the owner to decide

Each of these was seen, and follows README.md or looks deliberate.

- **Should a true start be refused while tables stood empty?** Take the ticket's five players and
  four tables, and start match 1 at 6:30. Bo and Cy sit down at 7:00. At 7:10, click Ed's win and
  then start match 3. The page gives it table 1, and refuses 7:00 with "Another match had that
  table then, so correct its time first", though match 1's times are right. Catching up in that
  order is natural after a spell at the till. A match's table can't be changed.
- **Should a missed Start make a walkover?** With a break of 10, click Ed's win at 7:10 without
  having started match 1. Ed gets no break, the match has no times to correct, and his next match
  can't be put before 7:10. The way out is to reset it, start it and give the result again.
- **Should the night's clock come back with the device's?** Start a match while the device wrongly
  says 7:40, and then put the device right, to 6:45. The page's clock stays at 7:40, even after the
  start is corrected, the match is reset and the page is reloaded. The finish is 55 minutes late.
- **Should the clock follow summer time?** In New York on 14 March, with closing at 4:00 AM, a night
  begun at 1:40 AM says 2:10 AM when the device says 3:10, and has an hour too much to spare.
- **Should New night ask before replacing a finished night?** It doesn't, and after a reload the
  results are gone for good.
- **Should a stray tab change how a line is read?** `Ana, 1840, Lee` with a tab after it is taken,
  with no message, for a player of that whole name, rated 1500 and with no household.
