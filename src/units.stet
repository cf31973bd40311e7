// The quantities that a plan is made of. They're exact decimals, so that rounding never decides
// whether a limit is kept. Their ranges are far wider than any rover needs.

pub type Celsius = Decimal(3)
pub type Watts = Decimal(3)
pub type WattMinutes = Decimal(3)

// No two energies differ by less, unless they're equal.
pub const smallest_energy: WattMinutes = 0.001

pub const coldest: Temperature = -273.15
pub const hottest: Temperature = 1000

pub type Temperature = Celsius where -273.15 <= it <= 1000

// Degrees per minute.
pub type Rate = Celsius where 0 <= it <= 1000

// How much colder than the forecast a plan allows the air to be.
pub type Margin = Celsius where 0 <= it <= 50

pub type Power = Watts where 0 <= it <= 1_000_000

// A Martian day lasts 24 hours and 40 minutes, to the nearest minute.
pub const minutes_per_sol = 1480

pub type Minute = Int where 0 <= it <= minutes_per_sol

pub fn energy_of(power: Watts, minutes: Int) -> WattMinutes {
  WattMinutes.units(power.units * minutes)
}

pub data TimeOfSol { minute: Minute }

pub TimeOfSol is Shown {
  fn text(self) -> Text { "{(@minute / 60).zero_pad(2)}:{(@minute % 60).zero_pad(2)}" }
}

pub TimeOfSol is FromText {
  misfit = "must be a time from 00:00 to 24:40"

  fn read(text: Str) -> TimeOfSol? {
    (hour_digits, some(minute_digits)) = text.cut(':') else return none
    if hour_digits.size > 2 or minute_digits.size != 2 { return none }
    hours = try hour_digits.parse_digits(10)
    minutes = try minute_digits.parse_digits(10)
    if minutes >= 60 { return none }
    TimeOfSol { minute: try Minute.of(hours * 60 + minutes) }
  }
}

test "a time reads back as it's printed" (time: TimeOfSol) {
  expect TimeOfSol.read("{time}") == time
}

test "every minute of the sol is printed and read as its hour and minute" {
  for hour in 0..=25 {
    for minute in 0..=60 {
      text = "{hour / 10}{hour % 10}:{minute / 10}{minute % 10}"
      is_valid = minute < 60 and (hour, minute) <= (24, 40)
      expect TimeOfSol.read(text)?.minute == if is_valid { hour * 60 + minute } else { none }
      if TimeOfSol.read(text) is some(time) { expect "{time}" == text }
    }
  }
}

expect TimeOfSol.read("9:05") == TimeOfSol { minute: 545 }
expect TimeOfSol.read("24:40") == TimeOfSol { minute: 1480 }
expect TimeOfSol.read(each("24:41", "12:60", "12:5", "12", ":30", "-1:00", "012:00", "")) is none
