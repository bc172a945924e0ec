// Every reason why the page won't make a change, and the words that it's given in.

pub type Refusal =
  // What was typed in a cell or a form.
  | bad_volume
  | bad_hours
  | bad_cause
  | out_of_service
  // The list of wells.
  | no_name
  | name_taken(name: Text)
  | ends_before_start
  | bad_rate(line: Text)
  | on_statement(name: Text)
  // Adding and removing days, and closing a month.
  | bad_first_day
  | before_closed
  | day_closed
  | not_read
  // The field has changed since the edit was begun, usually in another tab.
  | cell_gone
  | well_gone
  | first_day_moved
  | last_day_moved
  | not_as_shown
  | replaced
  | overtaken

pub fn Refusal.message(self) -> Text {
  match self {
    :bad_volume => "Barrels are a number from 0 to 1,000,000, with at most two decimals."
    :bad_hours => "Hours open are a number from 0 to 24, with at most two decimals."
    :bad_cause => "After the hours, a cause can be pump, electrical, workover, flowline, storm, tanks or maintenance."
    :out_of_service => "That well isn't in service on that day."
    :no_name => "Give the well a name."
    :name_taken(name) => "There's already a well called {name}."
    :ends_before_start => "The last day can't be before the first."
    :bad_rate(line) => "“{line}” doesn't end in a test rate, such as 42.5."
    :on_statement(name) =>
      "{name} is on a closed statement, so it can't be deleted. Give it a last day instead."
    :bad_first_day => "The new first day has to be 1 to 366 days before the sheet's present one."
    :before_closed => "Days can't be added to a month before a closed one, since months are closed in order. Reopen every closed month first."
    :day_closed =>
      "That day's month is closed, so the day can't be removed. Reopen the month first."
    :not_read => "A month can't be closed until the tank has been read on its last day or later."
    :cell_gone => "That day or well isn't on the sheet any more."
    :well_gone => "That well has been deleted or renamed."
    :first_day_moved => "Another tab has changed the sheet's first day since you began this, so nothing was changed. Please start again."
    :last_day_moved => "Nothing was removed, since another tab has changed the days."
    :not_as_shown => "Another tab has changed the statements since you were asked, so nothing was closed or reopened. Please look again."
    :replaced => "The field has been replaced since you began this, so nothing was changed. Please start again."
    :overtaken => "Another tab has saved since this one couldn't, so nothing was changed. Drop this tab's version to go on."
  }
}
