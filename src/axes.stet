// The plot's two scales, and the grid that shows them.
import markup
import time { Date }
import ./drawing { date_text, px }

// A range of whole percentages, with a grid line at every step.
pub data PercentAxis { low: Int, high: Int, step: Int }

pub fn PercentAxis.covering(least: Int, most: Int) -> PercentAxis {
  require 0 <= least <= most <= 100
  claim 0 <= result.low <= least and most <= result.high <= 100 and result.low < result.high

  step = match most - least {
    0..=8 => 1
    9..=16 => 2
    17..=50 => 5
    else => 10
  }

  low = min(least - least % step, 100 - step)
  PercentAxis { low, high: max(most.round_up(step), low + step), step }
}

// Days are numbered as by `Date.day_number`. The plot `is_cut` if --from sets its first day.
pub data Plot {
  left: F64,
  right: F64,
  top: F64,
  bottom: F64,
  first_day: Int,
  last_day: Int,
  is_cut: Bool,
  percents: PercentAxis,
} where first_day <= last_day

// Each day has an equal slice of the width, and this is the middle of it.
pub fn Plot.x(self, day: Int) -> F64 {
  @left + (@right - @left) * (F64(day - @first_day) + 0.5) / F64(@last_day - @first_day + 1)
}

// The width to give a mark that's centered on this day. It may overhang the plot's left edge,
// unless that's a cut, where it would seem to be on the days that are hidden.
pub fn Plot.fit_width(self, day: Int, wanted: F64) -> F64 {
  if @is_cut { min(px(2 * (@x(day) - @left)), wanted) } else { wanted }
}

pub fn Plot.y(self, percent: F64) -> F64 {
  @bottom - (@bottom - @top) * (percent - F64(@percents.low)) / F64(@percents.high - @percents.low)
}

type Spacing = days(Int) | months(Int) | years(Int)

// Chooses a spacing that gives at most 13 ticks.
table spacing_for(days: Int) -> Spacing {
  ..=12       => :days(1)
  13..=24     => :days(2)
  25..=84     => :days(7)
  85..=390    => :months(1)
  391..=780   => :months(2)
  781..=1170  => :months(3)
  1171..=2340 => :months(6)
  else        => :years(days.ceil_div(365 * 12))
}

fn Spacing.has_tick(self, date: Date) -> Bool {
  match self {
    :days(step) => (date.day_number() + 3) % step == 0  // Weeks start on Mondays.
    :months(step) => date.day == 1 and (date.month - 1) % step == 0
    :years(step) => date.day_of_year() == 1 and date.year % step == 0
  }
}

// `year` goes under the label, and is empty unless it's new.
data Tick { day: Int, label: Text, year: Text }

fn ticks(first_day: Int, last_day: Int) -> List<Tick> {
  spacing = spacing_for(last_day - first_day + 1)
  var found = List<Tick>(), last_year: Int? = none
  for day in first_day..=last_day {
    date = Date.from_day_number(day)
    if not spacing.has_tick(date) { continue }
    year = if last_year == date.year { "" } else { "{date.year}" }
    last_year = date.year
    found.push(match spacing {
      :days(_) => Tick { day, label: date_text("%-d %b", date), year }
      :months(_) => Tick { day, label: date_text("%b", date), year }
      :years(_) => Tick { day, label: year, year: "" }
    })
  }

  found
}

// The room that the dates take under the plot.
pub const date_axis_height = 40.0

pub fn Plot.grid(self) -> Html {
  var parts = List<Html>()
  for percent in @percents.low..=@percents.high by @percents.step {
    y = px(@y(F64(percent)))
    parts.push("""
      <line class="grid" x1="{px(@left)}" y1="{y}" x2="{px(@right)}" y2="{y}"/>
      <text class="percent" x="{px(@left - 8)}" y="{y}" dy="4">{percent}%</text>\n
      """)
  }

  for tick in ticks(@first_day, @last_day) {
    x = px(@x(tick.day))
    parts.push("""
      <line class="axis" x1="{x}" y1="{px(@bottom)}" x2="{x}" y2="{px(@bottom + 5)}"/>
      <text class="date" x="{x}" y="{px(@bottom + 19)}">{tick.label}</text>\n
      """)
    if not tick.year.is_empty() {
      parts.push("<text class='date year' x='{x}' y='{px(@bottom + 34)}'>{tick.year}</text>\n")
    }
  }

  y = px(@bottom)
  "{parts}<line class='axis' x1='{px(@left)}' y1='{y}' x2='{px(@right)}' y2='{y}'/>\n"
}

expect PercentAxis.covering(3, 41) == PercentAxis { low: 0, high: 45, step: 5 }
expect PercentAxis.covering(100, 100) == PercentAxis { low: 99, high: 100, step: 1 }

test "weeks start on Mondays, and the year is given when it changes" {
  first = Date { year: 2026, month: 12, day: 15 }.day_number()
  expect ticks(first, first + 27).map(tick => "{tick.label} {tick.year}")
    == ["21 Dec 2026", "28 Dec ", "4 Jan 2027", "11 Jan "]
}

test "any span has some ticks, and room for them all" (first: i16, length: u16) {
  expect 1 <= ticks(first, Int(first) + length / 8).size <= 13
}
