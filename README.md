# Well Production Allocation

Dozens of oil wells feed one meter. This page divides each day's measured oil among them, by their
latest tests and their hours open. It totals losses by cause, flags doubtful days and suggests which
wells to test next. It has no server, and keeps one field in the browser.

It's written in Stet, whose pages are experimental. It has been tried only in Chromium, and never
with a screen reader.

    stet run --watch    # serves it at http://127.0.0.1:8080, and needs Node 22.15 or later
    stet test           # runs the tests, some of them in Chromium
    stet prove          # proves the claims
    stet release        # writes the site to site/dist

## Using it

It opens on a sample field with mistakes to find. Press "8 days to check", or reject the test that
the side panel suspects and watch five days come right. "Start your own field" takes a list of wells.

- **Daily sheet.** Add a day, and type its tank level and shipments. A well is open for 24 hours
  unless you type otherwise, and `18 p` is 18 hours after a pump failure. What you type fills the
  selected block, and copy and paste work with a spreadsheet. The side panel shows the working.
- **Tests, Losses and Wells** list those. A test can be rejected, and accepted again.
- **The Field menu** has the settings, a month's CSV, and backups. Undo goes back 100 changes, until
  the page is reloaded or another tab saves.

## The rules

These are proved for any field. The claims are in site/src/rules.

- If any well was open, a day's allocated volumes add up exactly to its measured production.
- Measured production is shipments plus the tank's gain, over any run of days from the first.
- A well that was closed all day receives nothing. If no well was open, all the oil is unallocated.
- Rejecting a test changes no estimate, share or loss on a day that didn't rely on it, and no day
  uses it afterward. A day relies on a well's latest accepted test if the well is in service. That
  includes a day when it was shut, since its loss comes from the test.
- A well's estimate is that test's rate for its hours open, and its loss is the rest of the rate.
- If there's any estimate, all are scaled by one factor, to within a hundredth of a barrel. No well
  gets more than was produced, or a negative share of a day that made oil.
- The losses by cause add up to all that was lost. Which cause each goes under is only tested.
- A day with a tank level is flagged for scaling just when it's past the tolerance. A day is also
  flagged if it has no tank level, unallocated oil, or an open well with no accepted test.

All else is only tested: a well's dates of service, sharing by hours, the other flags, a month's
totals, the suggestions and likely causes, reading what's typed, saving, files, and all that the
page draws. The tests read its figures back against answers worked out by hand, and compare the
allocation with a plain model on generated entries.

## Where the brief was silent

A production accountant should check these.

- **An open well with no accepted test** gets nothing. If no open well has an estimate, the oil goes
  by hours open, so that the day still adds up. Both are flagged.
- **A tank that fell by more than was shipped** gives negative volumes, and a flag. So a misread
  level and its correction on the next day cancel out in the month's production.
- **A tank that wasn't read** counts as unchanged, and its gain lands on the day of the next
  reading. Both days are flagged.
- **Losses** are at the test's rate, and aren't scaled to the meter.
- **A test** counts from its own day. A well has one a day at most, so a second replaces the first.
  The form refuses one that's dated after both today and the sheet's last day.
- **Scaling is suspicious** past 10% of the estimate, which the settings can change.
- **Test next** puts first the wells with no test, then those whose test moved by over 30%, was
  rejected, or came before a workover. Then come tests a week old or more, by rate times age. It
  leaves out wells that were shut on the sheet's last day.
- **A new day** keeps a well shut if it was shut all of the day before. Days are added and removed
  only at the end, and earlier months are never locked.
- **Volumes** are barrels of oil to two decimals, up to 1,000,000, written as in 1,234.50. All the
  tanks are one level. There's no water, gas or temperature correction.

## The code

site/src/rules has the arithmetic, with no state or views. Start with allocation.stet and
promises.stet. The state is in site/src, where book.stet holds the field. The views are in
site/src/views, each beside its styles and tests.

The tables, dialogs, menus, tabs, toasts, tooltips, shortcuts, file drop and undo are Stet's own
parts. The daily sheet isn't extra/data_table's `Grid`, which edits the fixed fields of one type of
row, while the sheet has a column for each day and rows of several kinds. It does use that package's
rules for moving, selecting and pasting. extra/panes was left, since the side panel has one useful
width and goes under the sheet on a phone, and so was the combobox, since a plain select is enough
to pick a well. Stet has no part for charts.
