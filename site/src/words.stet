// How figures are written on the page.
import ./rules/shaft { Shaft, Step }

type Thousandths = Decimal(3)

// With no more decimals than it needs, as in 1.6.
pub fn thousandths(number: Int) -> Text {
  Thousandths.units(number).text().without_trailing_zeros()
}

// Microns as millimeters, with two decimals, or three if it takes that to be exact.
pub fn mm(microns: Int) -> Text { Thousandths.units(microns).text().trim_suffix("0") }

// Half of a diameter, as millimeters. It's exact, even if that takes a fourth decimal.
pub fn half_mm(microns: Int) -> Text {
  if microns % 2 == 0 { mm(microns / 2) } else { "{Thousandths.units(microns / 2)}5" }
}

// Watts as kilowatts, to the nearest hundredth.
pub fn kw(watts: Size) -> Text { mm((watts + 5) / 10 * 10) }

// Watts as kilowatts, for where one figure is said to be more than another.
pub fn exact_kw(watts: Int) -> Text { mm(watts) }

// Nanometers as microns, rounded up, so that a surface is never said to be smoother than it is.
pub fn ra(nanometers: Size) -> Text { thousandths(nanometers.ceil_div(10) * 10) }

pub fn yen(amount: Int) -> Text { "¥{amount.with_commas()}" }

// A job in a few words, such as "S45C Ø50 → Ø40 × 120, Ø32 × 70".
pub fn work(grade: Str, shaft: Shaft) -> Text {
  "{grade} Ø{thousandths(shaft.start)} → {shaft.steps.map(size).join(", ")}"
}

pub fn size(step: Step) -> Text { "Ø{thousandths(step.finished)} × {thousandths(step.length)}" }

// What goes before a sentence about one step, if there are others.
pub fn about(shaft: Shaft, step: Size) -> Text {
  if shaft.is_stepped() { "Step {step + 1}: " } else { "" }
}

// As a stopwatch shows it, such as 4:05 or 1:04:05.
pub fn clock(seconds: Int) -> Text {
  (hours, minutes, rest) = (seconds / 3600, seconds / 60 % 60, (seconds % 60).zero_pad(2))
  if hours == 0 { "{minutes}:{rest}" } else { "{hours.with_commas()}:{minutes.zero_pad(2)}:{rest}" }
}

// A longer time, rounded up to a minute, such as 1 h 5 min.
pub fn span(seconds: Int) -> Text {
  minutes = seconds.ceil_div(60)
  if minutes < 60 { "{minutes} min" } else { "{(minutes / 60).with_commas()} h {minutes % 60} min" }
}

expect [thousandths(1600), thousandths(50_000), thousandths(5)] == ["1.6", "50", "0.005"]
expect [mm(40_000), mm(40_100), mm(40_125), mm(0)] == ["40.00", "40.10", "40.125", "0.00"]
expect [half_mm(3100), half_mm(50), half_mm(25)] == ["1.55", "0.025", "0.0125"]
expect [kw(1294), kw(1295), kw(2000)] == ["1.29", "1.30", "2.00"]
expect [ra(3125), ra(1600)] == ["3.13", "1.6"]
expect [clock(5), clock(245), clock(3845)] == ["0:05", "4:05", "1:04:05"]
expect [span(3540), span(3541), span(3900)] == ["59 min", "1 h 0 min", "1 h 5 min"]
