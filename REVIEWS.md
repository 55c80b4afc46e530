# Reviews

## 2027-01-09, of 39c5b23

### What was tried

The built page, in Chromium, with real key and mouse events.

- About 2,400 random steps over 34 rehearsals: starts, results, resets, corrections, moves, swaps,
  latecomers, withdrawals, settings, Undo and reloads. After each, the seats, chances, match numbers
  and timetable matched a separate model, and no match came before its feeders or shared a table.
- The time fields, left by Enter, Escape and a click elsewhere. Bad settings and ratings, odd names
  and lists, double clicks, a drag, and a phone's width. No real phone or its time picker was tried.
- A real night across midnight, across the change to summer time, with the device's clock put back,
  and a week later. Two tabs, a save cut short, and full storage.
- 64 players, balanced and as a ladder, in anything from no households to one for them all. No step
  took more than about 2 seconds.

### Bugs, worst first

1. **Ctrl+Z after correcting a time keeps the correction, and takes back an earlier setting.**
   - Input: on the opening sample, type 2 in Tables and press Enter. Press Rehearse, +10 min and
     Start 2 matches. Select match 1, type 6:35 in Started at, and press Enter. The page says
     11:10 PM, 0% in time. Press Ctrl+Z, and then click match 2.
   - Right: match 1 starts at 6:40 again, and there are still 2 tables. README.md says that Ctrl+Z
     undoes a change, and that a typed time is one step for Undo.
   - Seen: match 1 still starts at 6:35, and the shop has **4 tables**, so the page says 9:52 PM,
     73% in time. There's no message, and the 4 tables are still there after a reload.
   - It happens on a real night too, and from Shop closes: type 50 in Match minutes and 11:00 in
     Shop closes, press Ctrl+Z and click a card, and Match minutes is 40. If no setting was typed
     earlier, Ctrl+Z does nothing. The Undo button works, and so does Escape and then Ctrl+Z.
2. **An extra space inside a household hides its housemates, and inside a name lets it in twice.**
   - Input: New night, with these lines. The second has two spaces in its name and its household.

         Ana Lee, 1500, Van Dyke
         Ana  Lee, 1500, Van  Dyke
         Bo
         Cy

   - Right: the list is refused, since README.md says that names differ. Or, if the page takes them
     for two people, it lists them as housemates, since it shows the same household for both.
   - Seen: two cards that both read "Ana Lee", "1500" and "Van Dyke", and no pair under Keep
     households apart.
3. **Undo after typing a closing time gives a time that was never meant.**
   - Input: on the opening sample, type 9:35 in Shop closes, a key at a time. Click Undo once.
   - Right: 10:00 PM, as it was before that one change.
   - Seen: 9:03 PM. Planned start also saves a step at each key.

### For the owner to decide

Each of these was seen, and follows README.md or looks deliberate.

- **Should a true start be refused while tables stood empty?** Take the ticket's five players and
  four tables, and start match 1 at 6:30. Bo and Cy sit down at 7:00. At 7:10, click Ed's win and
  then start match 3. The page gives it table 1, and refuses 7:00 with "Another match had that
  table then, so correct its time first", though match 1's times are right. Catching up in that
  order is natural after a spell at the till. A match's table can't be changed.
- **Should a missed Start make a walkover?** With a break of 10, click Ed's win at 7:10 without
  having started match 1. Ed gets no break, the match has no times to correct, and his next match
  can't be put before 7:10. The way out is to reset it, start it and give the result again.
- **Should the night's clock come back with the device's?** Start a match while the device wrongly
  says 7:40, and then put the device right, to 6:45. The page's clock stays at 7:40, even after the
  start is corrected, the match is reset and the page is reloaded. The finish is 55 minutes late.
- **Should the clock follow summer time?** In New York on 14 March, with closing at 4:00 AM, a night
  begun at 1:40 AM says 2:10 AM when the device says 3:10, and has an hour too much to spare.
- **Should New night ask before replacing a finished night?** It doesn't, and after a reload the
  results are gone for good.
- **Should a stray tab change how a line is read?** `Ana, 1840, Lee` with a tab after it is taken,
  with no message, for a player of that whole name, rated 1500 and with no household.

## 2027-01-09, of eef14cd

The code is as it was for the review above, so its bugs and questions still stand.

### What was tried

The built page, in Chromium, where the review above didn't look. Touch was emulated, and no real
phone was tried.

- Moves by tap, double taps, resting a finger and canceled touches, at widths from 320 to 820. Drags
  that scroll the page, with 64 players too.
- The keyboard alone, a held Enter, Ctrl+Z inside dialogs, and a double click on 21 buttons that
  make way for something else. None made a second change.
- Sorting the chances by each column in mid-night, the meeting panel through a rename, a withdrawal
  and Undo, bad ratings in the player form, and lists with quotes, markup and right-to-left names.
- Four other time zones and languages, dark mode, forced colors and blocked storage. A save of 6,400
  changes for 64 players loaded in under a second.

### Bugs, worst first

1. **On a phone, tapping one player's + can put the moved player against someone else.**
   - Input: on a touch screen 390 or 360 pixels wide and 800 high, make a New night of the eight
     lines below. Without scrolling, tap Christopher Hall, then Move, then the + beside Alexandra
     Moreno. Since nothing is moved, tap her + again, and then again.

         Christopher Hall
         Alexandra Moreno
         Mohammed Rahman
         Priya Natarajan
         Sam Whitfield
         Bea Lindqvist
         Theo Papadakis
         Walter Brandt

   - Right: the first tap makes Alexandra v Christopher, as it does at a width of 412. The strip
     says "on a + for a new match there".
   - Seen: the first tap only jolts the bracket down by 34 pixels. After the second, the strip says
     "Play Theo Papadakis". The third makes and saves **Theo v Christopher**, though each tap was on
     the middle of Alexandra's +.
   - Five of the six +'s tried gave the player in the row below, and the last one never took. With
     names of this length, a tap or a click near the top of a + was also lost on a tablet 820 wide,
     and with a mouse at 1200. The sample's short names worked.
2. **A move's note shows the chance going the wrong way for a Hebrew or Arabic name.**
   - Input: New night with `Ana` / `דוד` / `Cy` / `Di` / `Ed`. Select the second, press Move, and
     point at Ed's card.
   - Right: the arrow points from 25% to 13%, since he'd lose his bye to Ed.
   - Seen: his figures are drawn as "13% → 25%", just as Ed's are, so both seem to gain. With the
     name `محمد` they're drawn as "13 → %25", with the other % sign beyond the name.
3. **A drag's note runs off the bottom of the window.**
   - Input: on the opening sample, in a window of 1366 by 700, drag Jun onto Noor with a mouse.
   - Right: the note shows what the swap would do to the chances and the finish, as README.md says.
   - Seen: its lower half, with most of the chances and the finish, is off the screen. At 1440 by
     900, the finish is cut off over Bea.

### For the owner to decide

Each of these was seen, and follows README.md or looks deliberate.

- **Should resting a finger on a ready match give a walkover?** While planning, resting on Jun's
  name in match 1 lifts the match. After Start the night, the same touch lifts nothing, and taking
  the finger off knocks Walt out, with no message. Only the card's thin top strip still lifts it, by
  finger or mouse. A real phone may ignore so long a press. Likewise, only that strip selects a
  finished match to correct its times, and a tap on the loser's name reverses the result.
- **Should a suggested swap say when it trades byes?** Redraw the sample as a ladder, and take "Swap
  Lucía and Dmitri". Lucía's chance goes from 1% to 11%, and Dmitri's from 25% to 7%. The suggestion
  says only "→ Semifinal", though making a swap by hand shows such figures first.
- **Should a latecomer be said to give everyone else a bye?** Start all four matches of an
  eight-player night, and add Zed. Six players who are at a table then have a bye worth "+6.3
  points", half of their 13%, though their chance and their road are just what they were.
- **Should more lists be questioned?** `Ana 1840` and `Ana;1840;Lee` are each taken for a whole name,
  rated 1500. Everyone whose household is `-` or `""` lives together. `O'Neil`, and `O’Neil` with
  the curly apostrophe, are different households.
- **Should Escape throw away a typed list?** It closes New night without asking, and the box is
  empty when it's opened again.
