// The month of the field that's on screen.
import time { YearMonth }
import ./book
import ./rules/month { report_month }

// Until a month is chosen, the page shows the latest.
var chosen_month: YearMonth? = none

pub live month = report_month(book.field, @chosen_month else book.field.last_day().year_month())
pub live is_month_closed = book.field.is_closed(@month.name)

pub fn show_month(name: YearMonth) { @chosen_month = name }
