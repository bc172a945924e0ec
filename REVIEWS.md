# Reviews

## January 9, 2027, at 21bef1b

I read the code and its claims, and drove the built page in Chromium with mouse, touch and key
events, and its clipboard. I found two bugs.

These went well:

- Twenty random fields, with up to 40 wells and volumes from 0.01 to 1,000,000, against a model
  written for this review. Each had two months closed, earlier days added and levels corrected.
  Every well's barrels in the daily CSVs matched, the statements and adjustments added up to them,
  and the closed statements stayed.
- Sixty wells for ten years, with weekly tests. Nothing took over 2 s, even closing 120 months.
- Odd numbers and ragged pastes, well names such as `1-12` and `=1+1` in both CSVs, leaving an entry
  by other controls, adding earlier days twice and undoing it, and edits in a second tab while an
  entry or a form was open.

### Bug 1: after a failed save, a tab erases what other tabs have saved

**Input.** A field runs from March 29 to April 1, 2026. Every day reads 500 and ships 200. It's open
in two tabs.

1. Fill the browser's storage. In tab 1, type a shipment of 123456 on March 29. The tab says that it
   couldn't save.
2. Make room. In tab 2, type a shipment of 190 on March 30, and close March. Both are saved.
3. In tab 1, type a shipment of 180 on March 31.

**Right answer.** March 30 keeps its 190 and March stays closed, or tab 1 refuses or asks. README.md
says that each change is made to the newest saved field, and that no edit changes a closed
statement.

**What it did.** March 30 is back at 200, and March's closed statement is gone. Tab 1's warning
disappears, neither tab says that anything was lost, and tab 2's Undo is disabled. A reload doesn't
bring them back. If tab 2 starts a new field in step 2, that whole field is lost.

The page can get there without anything else filling the storage. Begin with a saved field of 3 MB
in a later format, and type a shipment in the sample, which can't be saved. In a second tab, discard
the unreadable text, start your own field and type in it. Type another shipment in the first tab.
The sample is saved over your field, and no copy is kept.

### Bug 2: one click can select several cells, and the next entry overwrites them all

**Input.** A field runs from March 30 to April 1, 2026, with 500 in the tank. Every day ships 400.
March 31 is unread, and the other days read 500. Wells A, B, C and D were each tested at 100 on
March 30. The window is 1400 by 900.

1. Show March and "Hours open". Type 500 as March 31's tank level, and don't press Enter.
2. Click A's cell for March 31, without moving the mouse.
3. Type `12 p`, and press Enter.

**Right answer.** Only A was down, since only A was clicked. It gets 57.14 for the day, the others
get 114.29, 114.29 and 114.28, and 50.00 is lost. The page gives that if Enter is pressed in step 1.

**What it did.** The sheet jumps at the click, and A, B and C are all selected. All three get 12
hours and a pump failure. They get 80.00 each, D gets 160.00, and 150.00 is lost. There's no
message, and only the highlight shows that it's a block.

It happened each time, also at 1920 by 1080 and 1366 by 768, and with the level typed in the side
panel. It comes up in ordinary daily typing too:

- End that sheet on the unread March 31. Add April 1, type 500, click D's hours and type `12 p`.
  B, C and D all get it.
- A field runs from March 1 to 14, with 9,900 in the tank throughout and 200 shipped a day. Type
  10050 as March 13's level, click its Shipped cell and type 50. March 12's shipment becomes 50 too.

### For the owner to decide

I saw each of these. They may be as you want them.

- **Undo reopens a closed month without a word.** Close March, go to April, type an entry and press
  Ctrl+Z twice. March is a draft again, and nothing on April's sheet says so. After one more entry,
  Redo can't bring the statement back, and changes to March get no warning or adjustment. README.md
  says that Undo doesn't ask. Should it at least tell you?
- **Copied test rates aren't quite what the sheet shows.** A gray rate that's carried on from an
  earlier test is copied as a blank, so pasting a gray 150.00 over a test of 90 deletes that test.
  A rejected test is pasted on another day as an accepted one.
- **The same text from elsewhere brings a copied cause,** as README.md says. After `6 p` was copied,
  a plain `6` from outside was pasted over `12 s`, and the storm became a pump failure.
- **The side panel saves half a number when you switch tabs.** Type 77 of 777 there and look at
  another tab, and 77 is saved. A cell of the sheet waits for the rest.
- **A new field's list takes what follows a comma as a rate.** `Smith, 2` becomes a well called
  Smith, with an accepted test of 2.
- **Spreading by hours can be far off,** as README.md warns and you've settled. A makes 990 a day
  and B makes 10, and A is shut on the unread first of two days. B gets 343.40 where it made 20.
  Both days were flagged.

## January 9, 2027, at 9c3cb12

The code is the same as in the review above, so its two bugs stand. I read the code, and drove the
built page in Chromium where that review hadn't: Tab and Enter, the side panel, narrow windows, the
lists, dates and backups. I found two more bugs, and didn't check the arithmetic again.

These went well:

- Years of two or five digits, April 31, half a date and odd tolerances in the forms. Six languages
  and time zones. Ctrl+Z in a form, and after typing in the side panel.
- Backups that were cut short, doubled, empty, too precise or in a later format, which were all
  refused. Reloading in the middle of an entry, and a crash of the tab just after one.
- Filtering and sorting the lists and then acting on a row, and a double click on Delete. Copying
  blank and negative cells, and pasting over a selection of another size.
- Typing faster than the page draws, filling a whole month and making 105 entries in a row, with 60
  wells and ten years. No key was lost. Typing in the side panel by touch, at a phone's size.

### Bug 3: in a narrow window, a plain click selects several wells, and the next entry changes them all

It does the same harm as bug 2, but no entry is open at the click, so pressing Enter doesn't avoid
it.

**Input.** Open the sample in a window of 960 by 1000, which is half of a common screen.

1. Scroll to the bottom of the page, so that the sheet and the panel under it both show.
2. Click Alder 4's cell for December 20, without moving the mouse.
3. Type `12`, and press Enter.

**Right answer.** Alder 4 has 12 hours that day. Alder 2 and Alder 3 stay open for 24, since they
weren't clicked.

**What it did.** The page jumps at the click, and all three are selected and get 12 hours. Alder 2
falls from 38.26 barrels to 18.97, and Alder 3 from 18.64 to 9.25. There's no message, and the day's
factor is 0.963, which is too close to be flagged.

Of 80 random clicks on the sample at 960 by 900 and 800 by 1100, half of them after scrolling to the
bottom, 10 selected the wrong cells. Some blocks reached up to the day's shipment and tank level.
None of 80 did at 1400 by 900 and 1366 by 650.

### Bug 4: Tab from the side panel's Hours skips the cause, so choosing one rejects a test

**Input.** A field runs from March 10 to 14, 2026, with 500 in the tank. Every day reads 500 and
ships 200. Wells A and B were tested on March 10 at 150 and 50.

1. Click A's cell for March 12. In the side panel, replace the 24 in Hours with 12.
2. Press Tab to go on to "Cause of downtime", which is next to it.
3. Press `p` for a pump failure, and then Enter. Or press Space to open the list.

**Right answer.** Tab reaches the cause, as it does if the well was already down that day. A has 12
hours after a pump failure, and its test is untouched. It gets 720.00 for March, and B gets 280.00.

**What it did.** Tab lands on the Reject button of A's test. The `p` is ignored, and the day has "No
cause given". Enter or Space rejects the test, so A gets 0.00 for March and B gets 1,000.00. A
notice does say that the test was rejected.

With `t` for "Tanks full" in step 3, there's no notice. The sheet turns from "Hours open" to "Test
rates". I then clicked B's cell and typed its 12 hours, and that was saved as an accepted test of 12
barrels a day.

### For the owner to decide

I saw each of these. The first three use the field of bug 4.

- **Tab moves along a row only straight after an entry.** Press it again to skip a day, and it goes
  to the side panel, where what you type replaces another record. In March 10's Shipped cell, type
  180, Tab, Tab, 170, Tab. March 11's *tank level* becomes 170, and March 12's shipment stays 200.
  Hours land on the skipped day, with no flag, and a test rate of 20 is saved as 20 hours open.
  Keyboard users need a way out of the sheet, but this is how a row is typed in a spreadsheet.
- **Tab at the end of a row stays in the last cell,** so the next number replaces the one just
  typed. From March 13's Shipped cell, 1, Tab, 2, Tab, 3, Tab leaves 3 on March 14. It's the same on
  a month's last day.
- **Enter on a cell adds to its number.** On a shipment of 200, Enter, 150, Enter saves 200,150.
- **A shut well with no test loses 0.00,** and its day says "Nothing to check". Losses shows 24 hours
  of pump failure as 0.00 barrels, without saying that the loss is unknown.
- **Long names look alike on the sheet.** "University Lands Block 12 Unit 1H" to "4H" all show as
  "University Lands Block 12 Un…", even with half of the sheet empty.
- **"Record a test" offers the field's first well,** even when Tests is filtered to another.
