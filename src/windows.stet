// Gives each day its window.
import ./shares { Limit }
import ./weights { Averaging, Window }

// `windows` has one for each day from `first_day` on. A day beyond either end has the nearest.
pub data Smoothing { first_day: i32, windows: List<Window>, limit: Limit }
  where not windows.is_empty()

// The same window on every day.
pub fn Smoothing.fixed(window: Window, limit: Limit) -> Smoothing {
  Smoothing { first_day: 0, windows: [window], limit }
}

pub fn Smoothing.on(self, day: Int) -> Averaging {
  claim never panics

  first = Int(@first_day)
  nearest = day.clamp(first, first + @windows.size - 1)
  Averaging { window: @windows[nearest - first], limit: @limit }
}

// Whether every pollster that's available on `day` is still fully present on `other`. If so, the
// weights of `other` keep the limit whenever those of `day` have to.
pub fn Smoothing.can_blend(self, day: Int, other: Int) -> Bool {
  @on(day).window + (other - day).abs() <= @on(other).window + @on(other).rounding()
}
