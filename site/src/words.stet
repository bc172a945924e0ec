// How numbers and dates are written on the page.
import locale
import time { Date, YearMonth }
import ./rules/allocation { Factor }
import ./rules/units { Barrels, HourCount }

pub const unsaved_question = "Leave without saving what you typed?"

// Numbers are always written the English way, since that's how the sheet reads them.
pub fn barrels(amount: Barrels) -> Text {
  size = amount.units.abs()
  "{if amount < 0 { "−" } else { "" }}{(size / 100).with_commas()}.{(size % 100).zero_pad(2)}"
}

pub fn whole_barrels(amount: Barrels) -> Text { amount.to_int(:half_up).with_commas() }

pub fn change(amount: Barrels) -> Text { "{if amount > 0 { "+" } else { "" }}{barrels(amount)}" }

pub fn percent_change(percent: Int) -> Text {
  "{if percent > 0 { "+" } else if percent < 0 { "−" } else { "" }}{percent.abs().with_commas()}%"
}

pub fn hours(count: HourCount) -> Text {
  text = barrels(Barrels.units(count.units))
  text.strip_suffix(".00") else text.strip_suffix("0") else text
}

pub fn factor(scale: Factor?) -> Text { scale.map(it => it.text().replace("-", "−")) else "" }

pub fn day(date: Date) -> Text { locale.date(date, :month_and_day) }

pub fn month(name: YearMonth) -> Text { locale.date(name.first_day(), :month_and_year) }

// Names each month, but gives a run of more than three by its first and last.
pub fn months(names: [YearMonth]) -> Text {
  var parts = List<Text>(), start = 0
  for at, name in names {
    if names.get(at + 1) is some(next) and name.months_until(next) == 1 { continue }
    if at - start >= 3 {
      parts.push("{month(names[start])} to {month(name)}")
    } else {
      parts.append(names[start..=at].map(month))
    }

    start = at + 1
  }

  locale.list(parts)
}

// A run of days, by its first and last.
pub fn span(days: [Date]) -> Text {
  (some(first), some(last)) = (days.first(), days.last()) else return ""
  if first == last { day(first) } else { "{day(first)} to {day(last)}" }
}

expect barrels(1234.5) == "1,234.50" and barrels(-0.05) == "−0.05"
expect [hours(20), hours(7.5), hours(0.25), hours(0)] == ["20", "7.5", "0.25", "0"]
