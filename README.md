# Well Production Allocation

This web page is for the accountant of an oil field where dozens of wells feed one meter. The meter
shows what the whole field made, but each well is tested alone only now and then. You type each
day's tank level, shipments and hours open, and the page divides the oil among the wells by their
latest tests. It also totals what was lost to downtime, flags doubtful days, suggests which wells to
test next, and issues a statement for each month. It has no server, and keeps one field in your
browser.

## Running it

You need Stet, the language that it's written in, and Node 22.15 or later. Run `stet run --watch` in
this folder, and open http://127.0.0.1:8080. To put it on a web host, run `stet release`, which
writes the site to site/dist.

The page opens on a sample field with mistakes to find. Press "8 days to check" to visit them, or
reject the test that the side panel suspects, and watch five days come right.

## A first month

This example takes two wells through the last two days of March. To fill in a cell, click it, type,
and press Enter.

1. Press "Start your own field". Leave the name blank, make the first day March 30, 2026, and type
   `500` as the opening tank level. Under Wells, type `A, 150` on one line and `B, 50` on the next.
   Those are the wells' names, and their tests in barrels a day. Press "Start the field".
2. For March 30, type `520` as the tank level and `110` as shipped. A well is open for 24 hours
   unless you say otherwise, so type `12 p` on A's line, for 12 hours open and a pump failure.
3. Press "Add Mar 31", and type `500` as its tank level and `220` as shipped.
4. Press "Allocated barrels". The sheet now has these figures.

   |           | March 30 | March 31 |
   |-----------|---------:|---------:|
   | Produced  |   130.00 |   200.00 |
   | Estimated |   125.00 |   200.00 |
   | Factor    |    1.040 |    1.000 |
   | A         |    78.00 |   150.00 |
   | B         |    52.00 |    50.00 |

   On March 30 the field produced 130 barrels, since 110 were shipped and the tank gained 20. The
   tests promised 125, which is 75 for half a day of A and 50 for B, so both are scaled by 1.040.
   A's other 75.00 were lost to downtime. There are no days to check.
5. Open the Statement tab, press "Close March 2026…", and then "Close the month".
6. Press "Download the statement". You get "My field statement 2026-03.csv", with these lines.

       Month,Well,Hours open,Lost,Barrels
       2026-03,A,36.00,75.00,228.00
       2026-03,B,48.00,0.00,102.00

The side panel shows the working. The Tests, Losses and Wells tabs list those, and a test can be
rejected, and accepted again. The Field menu has the settings, a month's daily CSV, and backups.

## What's proved

Each rule below that begins with **Proved** holds for any field. The main ones are that the shares
add up exactly to what was measured, that every barrel of a closed month is either booked or waiting
to be, and that one entry changes only its own cell.

`stet prove` checks the proofs. They say nothing about a calculation that never ends, or that stops
on a sum too large for 64 bits. Those about drafts and closing take it as given that the statements
fit the field, which is checked as it's read.

## What's only tested

Every other rule is only tested, **including the two that must always hold.** The proofs don't cover
the page around the arithmetic, so a fault there could still change other records or lose a closed
statement. In particular, these are only tested:

- **The page:** that a click or a form reaches the right cells and wells, that an edit starts from
  the newest saved field, and that the result is saved and shown.
- **Input:** filling a block, pasting, reading a number, a date or a cause, the settings, and a new
  field's list of wells.
- **Figures:** the factor that's shown, a month's estimate, the outages, and that each cause's
  losses are gathered from the right days.
- **Statements:** the order of the rows, their hours and losses, which wells with no oil get a row,
  and the totals on screen.
- **Files:** backups, the statement's CSV, and all of the daily CSV but its rows' dates, names and
  barrels.
- **Saving:** Undo, noticing another tab's save, that a confirmation asks the right question, and
  that nothing else erases an unreadable text or drops an unsaved version.

`stet test` runs the tests, most of the page's in Chromium. They compare its figures with answers
worked out by hand, and check the whole saved field after each button and form. Generated edits are
compared with a plain model. Others take drawn turns in three tabs whose saves may fail, press drawn
keys along a row, and click and tap cells in windows of four sizes.

Stet's pages are experimental. This one hasn't been tried in another browser, with a screen reader,
or with a real spreadsheet, either for its CSVs or for pasting.

## The rules

### Two that must always hold

- **No tab erases what another has saved without your knowing,** even after a failed save. A browser
  has no lock on its storage, so this can't cover two saves within a few milliseconds of each other.
- **What you type goes only to the cells that you chose,** at any size of window.

### A day

- Volumes are barrels of oil to two decimals, up to 1,000,000, written as in 1,234.50. All the tanks
  are one level. There's no water, gas or temperature correction. The setting for suspicious scaling
  starts at 10% of the estimate.
- **Proved:** Measured production is shipments plus the tank's gain, for a day or any run of days.
  The level is the reading wherever there is one.
- **Proved:** If any well was open, the day's shares add up exactly to its production. Otherwise all
  of it is unallocated. A well that was closed all day, or outside its dates of service, gets
  nothing.
- **Proved:** A well's estimate is its latest accepted test's rate for its hours open. Its loss is
  the rest of that rate, and isn't scaled to the meter.
- **Proved:** If there's any estimate, all are scaled by one factor, to within a hundredth of a
  barrel, so an open well with no accepted test gets nothing. With no estimate, the oil goes by
  hours open, as closely. No well gets more than was produced, or a negative share of a day that
  made oil.
- A tank that fell by more than was shipped makes a negative day, which is charged to its open
  wells. So a misread level and its correction on the next day cancel out over the two days.
- **Proved:** A day has each flag just when its reason holds, such as an open well with no test, oil
  that goes by hours, or negative production. It's flagged as scaled too far just when it was read
  or spread, has an estimate, and its production differs from that by more than the setting.
- **Proved:** A tank level is named as a flag's likely cause only if the tank was also read the day
  before and the day after. The opening level counts as a reading.

### When the tank wasn't read

A stretch is one or more unread days and the read day that ends them. Its oil is all its shipments,
plus the tank's gain since the reading before. Spreading that over its days is a guess, and it's
poorest when wells differ greatly in size, since every well's hour counts the same.

- **Proved:** A day is spread just when it's in a stretch that had a well open. Its share follows
  the total hours that wells were open on it, to within a hundredth of a barrel, and goes to its
  wells as usual, with none unallocated. The days add up exactly to the stretch's oil.
- Spare hundredths go to the largest remainders, and then to the earliest day. A negative total is
  divided as its positive would be.
- The sheet, the side panel and the CSV's Flags column mark these days as spread. That doesn't make
  one a day to check, but the other flags apply to its share. No likely cause is offered for them.
- If a stretch crosses a month's end, each month takes its own days' shares. Its balance uses the
  level that they imply, even below zero, which is shown as worked out. So a month's figures can
  change when the next month's first reading is typed.
- A stretch with no well open, and unread days after the last reading, aren't spread. There the tank
  counts as unchanged until it's read, and the days are flagged.

### Well tests

- A test counts from its own day. A well has one a day at most, so a second replaces the first. The
  form refuses one that's dated after both today and the sheet's last day.
- **Proved:** Rejecting a test changes no estimate, share, loss or flag on a day that didn't rely on
  it, and no day uses it afterward. A day relies on a well's latest accepted test if the well is in
  service, even if it was shut, since its loss comes from the test.
- **Proved:** "Test next" considers only the wells that were open on the sheet's last day, and ranks
  first all of those with no accepted test.
- Next come those whose test moved by over 30%, was rejected, or came before a workover, and then
  tests a week old or more, by rate times age. The panel shows the top three.

### A month

- **Proved:** A month counts each of its days on the sheet once, and lists just the wells that were
  in service on any of them. Their totals and the unallocated oil add up exactly to its production,
  negative days included. That's its shipments plus the tank's gain, by levels read or implied.
- **Proved:** Each cause of downtime has its own barrels and hours, and the causes add up to all
  that was lost.
- **Proved:** For each day, the daily CSV has a row for each well in service, with its barrels, and
  one for any unallocated oil. Those add up exactly to the month's production.

### Statements and closing

A statement's own rows are the month's totals for each well in service, and then any unallocated
oil. Adjustments follow, and the totals say how many there are, since they may cancel out. Until the
month is closed it's a draft, and its file's name says so.

- **Proved:** A draft has just the barrels that the sheet gives for its month, under the wells'
  present names.
- **Proved:** Closing a month closes any earlier open ones with it. It succeeds just when the tank
  was read on the month's last day or later, and the drafts are still those that were confirmed, so
  days to check don't stop it. They become closed statements, the earlier ones stay, and nothing is
  left waiting.
- **Proved:** Reopening takes off the latest statement and no other, so that month has a draft
  again.
- **Proved:** Closing and reopening change no other record, and no day's figures. Each happens only
  after you've confirmed a question, unless it's by Undo or Redo.
- **Proved:** A closed month's statement is the one that was saved. Typing an entry, reviewing a
  test, adding or removing days, and adding, changing or deleting a well all leave it alone.
- No other edit changes it either. It keeps its wells' names, and its file keeps the field's name.
- A closed month's records can still be changed, and the sheet, Losses, Wells and the daily CSV
  always show today's working. An edit, Undo or Redo that changes a closed month's barrels says so
  at once, in the tab where it's made, and names the month. Moving oil between its days isn't such a
  change, if every well's total stays the same.
- **Proved:** What's waiting for a closed month is what the sheet now gives each well, or leaves
  unallocated, less what closed statements have booked for that month. The first open month's draft
  has all of it as adjustments, and no other draft has any.
- What's waiting also shows beside the closed month's statement. Hours and losses are never
  adjusted.

### Changing records

A record is something that was typed. An edit that leaves one alone may still change the barrels
that are worked out from it. Deleting a well, for example, gives its oil to the others.

- **Proved:** An entry in one cell is taken just when it can be read, and its well and day are
  there. Hours also need the well to be in service, and a test may be dated off the sheet. It then
  sets its own cell and leaves every other record alone. One that's refused changes nothing.
- **Proved:** Adding, changing or deleting a well leaves the records of the other wells and the days
  alone. A changed well keeps its tests and downtime, and a new one gets an id that no other has. A
  well can be deleted unless it's on a closed statement, where any row counts, even one with no oil
  or an adjustment.
- **Proved:** A well is known by its id and its name together. So typing its hours or rate on the
  sheet, changing it or deleting it is refused if it has been deleted or renamed meanwhile.
- **Proved:** Adding or removing a day at the end leaves the earlier days' records, and every test,
  alone. The last day can be removed unless its month is closed, or it's the sheet's only day.
- No other day can be removed. A new day keeps a well shut if it was shut all of the day before.
- Undo goes back 100 changes, until the page is reloaded or another tab saves. Closing, reopening
  and adding earlier days are each one change.

### Starting the sheet earlier

"Add earlier days…", in the sheet's menu for days, asks for a new first day and the tank's level at
the start of it. It offers the first of the month that has the day before the sheet's first, and the
present opening level. The level in the form becomes the opening level, even if it's left as it was
offered, and is refused if it can't be read. Each refusal says why. The sheet then shows the new
first day.

- **Proved:** It succeeds just when the first day is still the one that the form showed, the new one
  is 1 to 366 days before it, and no month would go before a closed one. A refusal changes nothing.
- **Proved:** The new days have nothing shipped and no downtime. They're unread, except the last,
  which reads the old opening level. A well whose service began on the old first day now begins on
  the new one. Every other record stays, including the other wells' dates and all tests. Each day
  that was already there keeps its production, estimates, shares, losses and flags.
- The new days are shared and flagged by the usual rules, so until they have a test, their oil goes
  by hours alone. If they're in a closed month, it waits to be booked like any correction. For an
  earlier month, reopen every closed one first, since months are closed in order.
- The settings refuse a new opening level if another tab has changed the first day since they were
  opened, since it was typed for another day.

### The sheet

- What you type fills the selected block.
- Tab moves one day forward and Shift+Tab one day back, whether or not an entry is open. At the
  row's ends they stay put. To leave the sheet by keyboard, press Escape with no entry open, and
  straight afterward Tab or Shift+Tab.
- A click, a tap or a double click selects the cell that it began on, however the page then shifts.
  Shift or a drag selects a block. A press becomes a drag once the pointer has moved over 4 pixels
  and has left the place where its cell was.
- In the side panel, Tab always goes from Hours to the cause. A well that's open all day has no
  cause to choose.
- Copy and paste work with a spreadsheet, which gets plain numbers. Hours that are copied and pasted
  within one tab bring their causes, in place of any that were there. The tab knows its own copy by
  its text, so the very same text from another tab or a plain editor gets those causes too.

### Saving, and several tabs

- Each change is made to the newest saved field, and a form saves only what was changed in it. Any
  edit whose well was deleted or renamed meanwhile is refused.
- If a save fails, the tab says so, and the next save that works keeps its changes. But once another
  tab has saved, this one saves nothing and refuses every change. It says what has happened, and
  offers its own version as a backup. Drop that version, and it goes on from the saved field.
- Replacing the field refuses any entry, form or confirmation that was begun before, in any tab, and
  says why. That's a new field, a backup or the sample, even with the same records, or an Undo or
  Redo of one. Renaming the field is an ordinary edit.
- A saved field that can't be read gets a warning, which offers its text as a download. Both stay,
  through edits and reloads, until you discard the text. If there's no room to keep it beside a new
  field, nothing is saved over it, and the page says that the save failed.
- **Proved:** A version is dropped, or a text discarded, only after you've confirmed a question.
- **Proved:** Only two functions write to the browser's storage. One discards an unreadable text,
  and the other saves the field.
- The second checks on every call that the tab hasn't seen another save since its own failed.
- Leaving the page asks first if a number is still being typed in the sheet or the side panel, or if
  a save failed. A reload may drop what's typed in a dialog.
- The page checks as it runs that no two wells share an id, volumes and hours are in range, and a
  field has at least one day. As a field is read, its statements have to run in order from its first
  month, and fit its days and wells. A saved field or backup that breaks one of these is refused,
  and the page says so. One in the first format, which allowed a repeated id, has its wells numbered
  afresh instead.
- Statements are saved with the field and in its backups. Earlier fields and backups open with no
  month closed. A copy of the page from before statements can't read anything that this one saves.
  It refuses the backup, or warns and offers the saved field's text, which this page opens as a
  backup.

## Known limits

- Undo can reopen a closed month with no notice, and the next entry ends Redo.
- A gray test rate is copied as a blank, which deletes a test that it's pasted over. A rejected test
  that's pasted on another day is accepted.
- Enter on a cell opens its number, and typing adds to it.
- A shut well with no test loses 0.00, with no flag.
- In a new field's list, what follows a comma is a rate.
- If the page shifts in the middle of a double click, the second press may land on something else.
- With 60 wells and ten years closed, an entry takes about 115 ms, and the field takes 2.4 MB of the
  browser's 5. An entry in a stretch that runs back through all ten years takes a few seconds.

## The code

**site/src/rules** has the arithmetic, with no state or views, and all the claims but those in
layout.stet and app.stet. Start with tank.stet, allocation.stet and promises.stet, and for
statements, ledger.stet. refusal.stet has each reason why an edit is refused, in the user's words.

**site/src** has the state, and app.stet, which is the page.

| To follow | Read |
|-|-|
| Saving, and other tabs | book.stet, which holds the field, and unreadable_texts.stet |
| An edit, or Undo | edits.stet, and then history.stet and notices.stet |
| What's on screen | viewing.stet for the month, screen.stet for the tab, and cursor.stet for the cell |
| Typing and pasting | typing.stet, with layout.stet for what each cell holds |
| Closing, rejecting a test, or replacing the field | closing.stet, review.stet or switching.stet |

**site/src/views** has the views, each beside its styles and tests. The sheet's input is in
sheet_pointer.stet, sheet_keys.stet and cell_editor.stet.

**Tests** that span several files are in site/src, by subject, such as two_tabs.tests. They take
their fields from fixtures.tests and rules/helpers.tests, and their steps from steps.tests. Add a
new form to controls.tests, and the tests of tabs, failed saves and replacements will try it. The
plain model is rules/plain.tests, and rules/model.tests compares the rules with it. Keep it, and the
spec functions, apart from the code that they check.

The tables, dialogs, menus, tabs, toasts, tooltips, shortcuts, file drop and undo are Stet's own
parts. The daily sheet isn't extra/data_table's `Grid`, which edits the fixed fields of one type of
row, while the sheet has a column for each day and rows of several kinds. It does use that package's
rules for moving, selecting and pasting. extra/panes was left, since the side panel has one useful
width and goes under the sheet on a phone, and so was the combobox, since a plain select is enough
to pick a well. Stet has no part for charts.
