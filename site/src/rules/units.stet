// The quantities that an accountant types. They're exact decimals, so that sums never drift.

pub type Barrels = Decimal(2)

// A tank level, a day's shipments or a well's daily rate. The limit is far above what one meter
// sees, and keeps every product of a volume and a time within an Int.
pub type Volume = Barrels where 0 <= it <= 1_000_000, "must be from 0 to 1,000,000 barrels"

pub type HourCount = Decimal(2)
pub type Hours = HourCount where 0 <= it <= 24, "must be from 0 to 24 hours"

pub const whole_day: Hours = 24

// What a daily rate gives in so many hours, to the nearest hundredth of a barrel.
pub fn output_in(hours: Hours, daily_rate: Volume) -> Barrels {
  claim 0 <= result <= daily_rate
  claim (result.units * 2400 - daily_rate.units * hours.units).abs() <= 1200

  Barrels.units((daily_rate.units * hours.units + whole_day.units / 2) / whole_day.units)
}

expect output_in(6, 100) == 25
expect output_in(1, 100) == 4.17
expect output_in(2, 100) == 8.33
