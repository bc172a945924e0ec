import ./month { report_month }
import ./retest { suggestions }

fn flagged_in_december(field: Field) -> List<Int> {
  report_month(field, field.last_day().year_month()).flagged_days().map(date => Int(date.day))
}

test "the sample has a misread tank, a shut field and a bad test to find" {
  field = sample_field()
  expect report_month(field, first_day.year_month()).flagged_days().is_empty()
  expect flagged_in_december(field) == [5, 6, 11, 24, 25, 26, 27, 28]
  expect suggestions(field)[0].well.name == "Bluff 1"
  expect flagged_in_december(field.reviewed(5, date_of(53), false)) == [5, 6, 11]
}
