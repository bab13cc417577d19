// What it means for items to fit before a fixed event. Only claims use this. It shares no helper
// or constant with the planner that it judges, and counts in microseconds, which are never clamped.
import ./delays { Delays, Estimate, Pace }
import ./schedule { Item, Window }

// `items` are waiting before `event`, and the first of them can have its Enter at `ready`.
pub spec data Forecast { items: List<Item>, event: Window, delays: Delays, ready: Int }

// The program's own sums of times are clamped, so a forecast only describes it well inside their
// range. This is about 9,000 years on each side of 1970, and so covers any schedule.
pub spec fn Forecast.is_in_calendar(self) -> Bool {
  -(1 << 58) <= min(@ready, @event.at.micros()) and max(@ready, @event.closes.micros()) <= 1 << 58
}

pub spec fn delay(estimate: Estimate, pace: Pace) -> Int {
  if pace is :slow { estimate.slow.micros() } else { estimate.typical.micros() }
}

// The time from this item's Enter to the next one's, if it's shortened as far as it may be. The
// next is loaded while it plays, and a fade has to wait for that.
pub spec fn needs(item: Item, delays: Delays, pace: Pace) -> Int {
  load = delay(delays.load, pace)
  var on_air = max(item.length.micros(), load)
  if item.shorten_to is some(promised) {
    on_air = min(on_air, max(promised.micros(), load) + delay(delays.fade, pace))
  }

  delay(delays.start, pace) + on_air
}

// Whether the event could still follow an item that's entered then, even with a slow player.
pub spec fn Forecast.is_in_window(self, item: Item, enter: Int) -> Bool {
  enter + needs(item, @delays, :slow) + delay(@delays.start, :slow) <= @event.closes.micros()
}
