# Reviews

## January 9, 2027, at 21bef1b

I read the code and its claims, and drove the built page in Chromium with mouse, touch and key
events, and its clipboard. I found two bugs.

These went well:

- Twenty random fields, with up to 40 wells and volumes from 0.01 to 1,000,000, against a model
  written for this review. Each had two months closed, earlier days added and levels corrected.
  Every well's barrels in the daily CSVs matched, the statements and adjustments added up to them,
  and the closed statements stayed.
- Sixty wells for ten years, with weekly tests. Nothing took over 2 s, even closing 120 months.
- Odd numbers and ragged pastes, well names such as `1-12` and `=1+1` in both CSVs, leaving an entry
  by other controls, adding earlier days twice and undoing it, and edits in a second tab while an
  entry or a form was open.

### Bug 1: after a failed save, a tab erases what other tabs have saved

**Input.** A field runs from March 29 to April 1, 2026. Every day reads 500 and ships 200. It's open
in two tabs.

1. Fill the browser's storage. In tab 1, type a shipment of 123456 on March 29. The tab says that it
   couldn't save.
2. Make room. In tab 2, type a shipment of 190 on March 30, and close March. Both are saved.
3. In tab 1, type a shipment of 180 on March 31.

**Right answer.** March 30 keeps its 190 and March stays closed, or tab 1 refuses or asks. README.md
says that each change is made to the newest saved field, and that no edit changes a closed
statement.

**What it did.** March 30 is back at 200, and March's closed statement is gone. Tab 1's warning
disappears, neither tab says that anything was lost, and tab 2's Undo is disabled. A reload doesn't
bring them back. If tab 2 starts a new field in step 2, that whole field is lost.

The page can get there without anything else filling the storage. Begin with a saved field of 3 MB
in a later format, and type a shipment in the sample, which can't be saved. In a second tab, discard
the unreadable text, start your own field and type in it. Type another shipment in the first tab.
The sample is saved over your field, and no copy is kept.

### Bug 2: one click can select several cells, and the next entry overwrites them all

**Input.** A field runs from March 30 to April 1, 2026, with 500 in the tank. Every day ships 400.
March 31 is unread, and the other days read 500. Wells A, B, C and D were each tested at 100 on
March 30. The window is 1400 by 900.

1. Show March and "Hours open". Type 500 as March 31's tank level, and don't press Enter.
2. Click A's cell for March 31, without moving the mouse.
3. Type `12 p`, and press Enter.

**Right answer.** Only A was down, since only A was clicked. It gets 57.14 for the day, the others
get 114.29, 114.29 and 114.28, and 50.00 is lost. The page gives that if Enter is pressed in step 1.

**What it did.** The sheet jumps at the click, and A, B and C are all selected. All three get 12
hours and a pump failure. They get 80.00 each, D gets 160.00, and 150.00 is lost. There's no
message, and only the highlight shows that it's a block.

It happened each time, also at 1920 by 1080 and 1366 by 768, and with the level typed in the side
panel. It comes up in ordinary daily typing too:

- End that sheet on the unread March 31. Add April 1, type 500, click D's hours and type `12 p`.
  B, C and D all get it.
- A field runs from March 1 to 14, with 9,900 in the tank throughout and 200 shipped a day. Type
  10050 as March 13's level, click its Shipped cell and type 50. March 12's shipment becomes 50 too.

### For the owner to decide

I saw each of these. They may be as you want them.

- **Undo reopens a closed month without a word.** Close March, go to April, type an entry and press
  Ctrl+Z twice. March is a draft again, and nothing on April's sheet says so. After one more entry,
  Redo can't bring the statement back, and changes to March get no warning or adjustment. README.md
  says that Undo doesn't ask. Should it at least tell you?
- **Copied test rates aren't quite what the sheet shows.** A gray rate that's carried on from an
  earlier test is copied as a blank, so pasting a gray 150.00 over a test of 90 deletes that test.
  A rejected test is pasted on another day as an accepted one.
- **The same text from elsewhere brings a copied cause,** as README.md says. After `6 p` was copied,
  a plain `6` from outside was pasted over `12 s`, and the storm became a pump failure.
- **The side panel saves half a number when you switch tabs.** Type 77 of 777 there and look at
  another tab, and 77 is saved. A cell of the sheet waits for the rest.
- **A new field's list takes what follows a comma as a rate.** `Smith, 2` becomes a well called
  Smith, with an accepted test of 2.
- **Spreading by hours can be far off,** as README.md warns and you've settled. A makes 990 a day
  and B makes 10, and A is shut on the unread first of two days. B gets 343.40 where it made 20.
  Both days were flagged.
