// The field that's open, and the month of it that's being looked at.
import storage
import time { YearMonth }
import ./rules/field { Field }
import ./rules/month { report_month }
import ./rules/sample { sample_field }

live saved = storage.slot("field", sample_field(), area: :unsent)

// Until a month is chosen, the page shows the latest.
var chosen_month: YearMonth? = none

pub live field: Field = @saved.value
pub live month = report_month(@field, @chosen_month else @field.last_day().year_month())

pub fn show_month(name: YearMonth) { @chosen_month = name }
