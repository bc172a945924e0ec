# Well Production Allocation

Dozens of oil wells feed one meter. This page divides each day's measured oil among them, by their
latest tests and their hours open. It totals losses by cause, flags doubtful days and suggests which
wells to test next. It has no server, and keeps one field in the browser.

It's written in Stet, whose pages are experimental. It has been tried only in Chromium, and never
with a screen reader.

    stet run --watch    # serves it at http://127.0.0.1:8080, and needs Node 22.15 or later
    stet test           # runs the tests, most of the page's in Chromium
    stet prove          # proves the claims
    stet release        # writes the site to site/dist

## Using it

It opens on a sample field with mistakes to find. Press "8 days to check", or reject the test that
the side panel suspects and watch five days come right. "Start your own field" takes a list of
wells.

- **Daily sheet.** Add a day, and type its tank level and shipments. A well is open for 24 hours
  unless you type otherwise, and `18 p` is 18 hours after a pump failure. What you type fills the
  selected block. The side panel shows the working.
- **Tab** moves one day forward on the sheet and Shift+Tab one day back, whether or not an entry is
  open. At the row's ends they stay put. To leave the sheet by keyboard, press Escape with no entry
  open, and straight afterward Tab or Shift+Tab.
- **A click or a tap** selects the cell that it began on, however the page then shifts, and so does
  a double click. Shift or a drag selects a block. A press becomes a drag once the pointer has moved
  over 4 pixels and has left the place where its cell was.
- **In the side panel,** Tab always goes from Hours to the cause. A well that's open all day has no
  cause to choose.
- **Copy and paste** work with a spreadsheet, which gets plain numbers. Hours that are copied and
  pasted within one tab bring their causes, in place of any that were there. The tab knows its own
  copy by its text, so the very same text from another tab or a plain editor gets those causes too.
- **Tests, Losses and Wells** list those. A test can be rejected, and accepted again.
- **Statement** has what's reported for the month, and closes it. See below.
- **The Field menu** has the settings, a month's CSV, and backups. Undo goes back 100 changes, until
  the page is reloaded or another tab saves.
- **Several tabs** can be open. Each change is made to the newest saved field, and a form saves only
  what was changed in it. An edit whose well was deleted or renamed meanwhile is refused.
- **If a save fails,** the tab says so, and the next save that works keeps its changes. But once
  another tab has saved, this one saves nothing and refuses every change. It says what has happened,
  and offers its own version as a backup. Drop that version and confirm, and it goes on from the
  saved field.
- **Replacing the field** refuses any entry, form or confirmation that was begun before, in any tab,
  and says why. That's a new field, a backup or the sample, even with the same records, or an Undo
  or Redo of one. Renaming the field is an ordinary edit.
- **A saved field that can't be read** gets a warning, which offers its text as a download. Both
  stay, through edits and reloads, until you discard the text and confirm. If there's no room to
  keep it beside a new field, nothing is saved over it, and the page says that the save failed.
- **Leaving the page** asks first if a number is still being typed in the sheet or the side panel,
  or if a save failed.

## Starting the sheet earlier

"Add earlier days…", in the sheet's menu for days, asks for a new first day and the tank's level at
the start of it. It offers the first of the month that has the day before the sheet's first, and the
present opening level. The level in the form becomes the opening level, even if it's left as it was
offered. The sheet then shows the new first day.

- **The new days** have nothing shipped and no downtime. They're unread, except the last, which
  reads the old opening level. So the days that were there keep their barrels, losses and flags.
- **A well** whose service began on the old first day now begins on the new one. Other wells keep
  their dates, and so do all tests. The new days are shared and flagged by the usual rules, so until
  they have a test, their oil goes by hours alone.
- **It's refused,** and says why, if the level can't be read, if the date isn't 1 to 366 days before
  the first day, or if another tab has changed the first day since the form opened. A refusal
  changes nothing, and one Undo takes back all of an addition.
- **If the first month is closed,** days can still be added to it. Its statement stays as issued,
  and their oil waits to be booked like any correction. Days in an earlier month are refused until
  every closed month is reopened, since months are closed in order from the first.
- **The settings** refuse a new opening level if another tab has changed the first day since they
  were opened, since it was typed for another day.

## When the tank wasn't read

A stretch is one or more unread days and the read day that ends them. Its oil is all its shipments,
plus the tank's gain since the reading before. That's spread over its days by the total hours that
wells were open on each, and each day's share then goes to its wells as usual. Spare hundredths go
to the largest remainders, and then to the earliest day. A negative total is divided as its positive
would be.

**This is a guess, and it's poorest when wells differ greatly in size,** since an hour of a small
well counts as much as an hour of a large one.

- The sheet, the side panel and the CSV's Flags column mark these days as spread. That doesn't make
  one a day to check, but the other flags apply to its share. No likely cause is offered for them.
- A stretch may cross a month's end. Each month takes its own days' shares, and its balance uses the
  level that they imply, even below zero. That's shown as worked out. So a month's figures can
  change when the next month's first reading is typed, and it can't be closed before then.
- A stretch with no well open, and unread days after the last reading, aren't spread. There the tank
  counts as unchanged until it's read, and the days are flagged.

## Closing a month

The Statement tab has each month's statement, and downloads it as a CSV. Its own rows are the
month's totals for each well in service, and then any unallocated oil. Adjustments follow, and the
totals say how many there are, since they may cancel out. Until the month is closed it's a draft,
and its file's name says so.

- **Closing** fixes the statement, and closes any earlier open months with it. It's refused unless
  the tank was read on the month's last day or later. It's also refused if another tab has changed
  those statements since the confirmation opened. Days to check don't stop it.
- **Reopening** is only for the latest closed month, whose statement becomes a draft again. Closing
  and reopening are each one step of Undo, and change no day's figures.
- **No edit changes a closed statement.** It keeps its wells' names, and its file keeps the field's
  name. A closed month's days can't be removed. A well that's on a closed statement can't be
  deleted, even if it's there with no oil, or only as an adjustment.
- **Every other record can still be changed.** The sheet, Losses, Wells and the daily CSV always
  show today's working. An edit, Undo or Redo that changes a closed month's barrels says so at once,
  in the tab where it's made, and names the month. Moving oil between its days isn't such a change,
  if every well's total stays the same.
- **What's waiting** for a closed month is what the sheet now gives each well, or leaves
  unallocated, less what closed statements have booked for that month. It shows beside that month's
  statement. It goes on the first open month's statement as adjustments, and closing that month
  books it. Hours and losses are never adjusted.
- **Statements are saved** with the field and in its backups. Earlier fields and backups open with
  no month closed. An older copy of the page can't read anything that this one saves. It refuses the
  backup, or warns and offers the saved field's text, which this page opens as a backup.

With 60 wells and ten years closed, an entry takes about 115 ms in Chromium, against 100 ms with
none closed, and the field takes 2.4 MB of the browser's 5. An entry works out only the closed
months that it can reach, so one in a stretch that runs back through all ten years takes a few
seconds.

## The rules

Two rules must always hold. No tab erases what another has saved without your knowing, even after a
failed save. And what you type goes only to the cells that you chose, at any size of window. Both
are tested, and neither is proved. A browser has no lock on its storage, so the first can't cover
two tabs that save within a few milliseconds of each other.

The rest are proved for any field, except where a part is marked as only tested. The claims are in
site/src/rules, and in layout.stet and app.stet in site/src. They say nothing about a calculation
that never ends, or that stops on a sum too large for 64 bits.

**The proofs cover the arithmetic and each single edit, and not the page around them.** It's only
tested that a click or a form reaches the right cells and wells, that an edit starts from the newest
saved field, and that the result is saved and shown. So a fault there could still change other
records or lose a closed statement.

**A day**

- If any well was open, a day's allocated volumes add up exactly to its measured production.
- Measured production is shipments plus the tank's gain, for a day or any run of days. The level is
  the reading wherever there is one, so a stretch's days add up exactly to its oil.
- A day is spread just when it's in a stretch that had a well open. Its share follows its hours to
  within a hundredth of a barrel, and none of it is unallocated. Which day gets a spare hundredth is
  only tested.
- A well that was closed all day, or outside its dates of service, receives nothing. If no well was
  open, all the oil is unallocated.
- Rejecting a test changes no estimate, share, loss or flag on a day that didn't rely on it, and no
  day uses it afterward. A day relies on a well's latest accepted test if the well is in service.
  That includes a day when it was shut, since its loss comes from the test.
- A well's estimate is its latest accepted test's rate for its hours open, and its loss is the rest
  of that rate.
- If there's any estimate, all are scaled by one factor, to within a hundredth of a barrel.
  Otherwise the oil goes by hours open, as closely. No well gets more than was produced, or a
  negative share of a day that made oil.
- A day has each flag just when its reason holds. It's flagged as scaled too far just when it was
  read or spread, has an estimate, and its production differs from that by more than the setting.
- A tank level is named as a flag's likely cause only if the tank was also read the day before and
  the day after. The opening level counts as a reading.

**A month**

- A month counts each of its days on the sheet once, and lists just the wells that were in service
  on any of them.
- The wells' totals and the unallocated oil add up exactly to the month's production, negative days
  included. That's the month's shipments plus the tank's gain, by levels that are read or implied.
- Each cause of downtime has its own barrels and hours, and the causes add up to all that was lost.
  That each cause's figures are gathered from the right days is only tested.
- For each day, the daily CSV has a row for each well in service, with its allocated barrels, and
  one for any unallocated oil. Those barrels add up exactly to the month's production. That's proved
  for each row's date, name and barrels. The other columns and writing the file are only tested.
- Test next considers only the wells that were open on the sheet's last day. All of those with no
  accepted test are ranked first. The panel shows only the top three.

**A statement**

- For each closed month, and each well or the unallocated oil, what's booked plus what's waiting is
  exactly what the sheet now gives.
- A draft has just the barrels that the sheet gives for its month, under the wells' present names.
  The first open month's draft also has all that's waiting, and no other draft has an adjustment.
- On any statement, draft or closed, these are only tested: the order of the rows, their hours and
  losses, which wells with no oil get a row, the totals on screen, and the CSV.
- Closing succeeds just when the tank was read on the month's last day or later, and the drafts are
  still those that were confirmed. They become closed statements, the earlier ones stay, and nothing
  is left waiting. Reopening takes off the latest statement, and no other.
- Closing and reopening change no other record, and no day's figures. Each happens only after you've
  confirmed a question, though that it's the right question is only tested. Undo and Redo can close
  or reopen a month without asking.
- A closed month's statement is the one that was saved. Typing an entry, reviewing a test, adding
  days at either end, removing one, and adding, changing or deleting a well all leave the statements
  alone. For the settings and the other forms, that's only tested.
- The last day can be removed unless its month is closed, or it's the sheet's only day. A well can
  be deleted unless it's on a closed statement.

**An edit**

A record is something that was typed. An edit that leaves a record alone may still change the
barrels worked out from it. Deleting a well, for example, gives its oil to the others.

- An entry is taken just when it can be read, and its well and day are there. Hours also need the
  well to be in service, and a test may be dated off the sheet. An entry that's taken sets its own
  cell and leaves every other record alone, and one that's refused changes nothing. That's for one
  cell. Filling a block, pasting, and reading a number or a cause from the text are only tested.
- Adding, changing or deleting a well leaves the records of the other wells and the days alone. A
  changed well keeps its tests and downtime, and a new one gets an id that no other has.
- Typing a well's hours or rate on the sheet, changing the well or deleting it is refused if that
  well has been deleted or renamed meanwhile. A well is known by its id and its name together.
- Adding or removing a day at the end leaves the earlier days' records, and every test, alone.
- Adding earlier days succeeds just when the first day is still the one that the form showed, the
  new one is 1 to 366 days before it, and no month would go before a closed one. A refusal changes
  nothing. What the form offers, and reading its date and level, are only tested.
- Once earlier days are added, they, the opening level and the wells' dates are as "Starting the
  sheet earlier" says, and every other record stays. Each day that was already on the sheet keeps
  its production, estimates, shares, losses and flags.
- As with closing, an unreadable saved field is discarded only after you've confirmed a question.
  That nothing else erases it is only tested.
- A version that a tab couldn't save is likewise dropped only after you've confirmed a question.
  That nothing else drops it is only tested.
- Only two functions write to the browser's storage. One discards an unreadable text, and the other
  saves the field. That one checks on every call that the tab hasn't seen another save since its own
  failed. Noticing such a save is only tested.

**Checked as the page runs.** No two wells share an id, volumes and hours are in range, and a field
has at least one day. As a field is read, its statements have to run in order from its first month,
and fit its days and wells, which the proofs about drafts and closing take as given. A saved field
or backup that breaks one of these is refused, and the page says so. One in the first format, which
allowed a repeated id, has its wells numbered afresh instead.

**Also only tested**

- The factor that's shown, a month's estimate, and the list of outages.
- The other reasons to test a well and their order, and the rest of the likely causes.
- A new field's list of wells, the settings, copied causes, Undo and backups.
- The warning that a closed month has changed, and refusing an edit after a replacement.

The tests read the page's figures back against answers worked out by hand, and compare the whole
saved field after using each button and form. They also make generated edits to a field and to a
plain model, across month ends and dates of service, and compare every month's barrels, flags,
losses, CSV, statement and warnings. Others take drawn turns in three tabs whose saves may fail,
press drawn keys along a row, and click and tap cells in windows of four sizes. The CSVs haven't
been opened in Excel, and pasting hasn't been tried with a real spreadsheet.

## Where the brief was silent

The owner has settled all of these.

- **An open well with no accepted test** gets nothing. If no open well has an estimate, the oil goes
  by hours open, so that the day still adds up. Both are flagged.
- **A tank that fell by more than was shipped** makes a negative day, which is charged to its open
  wells, and flagged. So a misread level and its correction on the next day cancel out in the two
  days' production.
- **Losses** are at the test's rate, and aren't scaled to the meter.
- **A test** counts from its own day. A well has one a day at most, so a second replaces the first.
  The form refuses one that's dated after both today and the sheet's last day.
- **Scaling is suspicious** past 10% of the estimate, which the settings can change.
- **Test next** puts first the wells with no test, then those whose test moved by over 30%, was
  rejected, or came before a workover. Then come tests a week old or more, by rate times age. It
  leaves out wells that were shut on the sheet's last day.
- **A new day** keeps a well shut if it was shut all of the day before. Days are removed only at
  the end.
- **A reload** may drop what's typed in a dialog.
- **Volumes** are barrels of oil to two decimals, up to 1,000,000, written as in 1,234.50. All the
  tanks are one level. There's no water, gas or temperature correction.

## Known limits

- Undo can reopen a closed month with no notice, and the next entry ends Redo.
- A gray test rate is copied as a blank, which deletes a test that it's pasted over. A rejected test
  that's pasted on another day is accepted.
- Enter on a cell opens its number, and typing adds to it.
- A shut well with no test loses 0.00, with no flag.
- In a new field's list, what follows a comma is a rate.
- If the page shifts in the middle of a double click, the second press may land on something else.

## The code

site/src/rules has the arithmetic, with no state or views. Start with tank.stet, allocation.stet and
promises.stet, and for statements, ledger.stet. The plain model is plain.tests, and model.tests
compares the rules with it. The state is in site/src, where book.stet holds the field. The views are
in site/src/views, each beside its styles and tests.

The tables, dialogs, menus, tabs, toasts, tooltips, shortcuts, file drop and undo are Stet's own
parts. The daily sheet isn't extra/data_table's `Grid`, which edits the fixed fields of one type of
row, while the sheet has a column for each day and rows of several kinds. It does use that package's
rules for moving, selecting and pasting. extra/panes was left, since the side panel has one useful
width and goes under the sheet on a phone, and so was the combobox, since a plain select is enough
to pick a well. Stet has no part for charts.
