// What it means for items to fit before a fixed event. Only claims use this. It shares no helper
// or constant with the planner that it judges, and counts in microseconds, which are never clamped.
part proofs/forecast

import ./delays { Delays, Estimate, Pace }
import ./schedule { Item }

// `items` are waiting before a fixed event, and the first of them can have its Enter at `ready`.
// The event is due at `at`, and they may delay it until `closes`, which is its `latest_start`.
pub spec data Forecast { items: List<Item>, at: Int, closes: Int, delays: Delays, ready: Int }

// The program's own sums are clamped. A Moment stops this far on each side of 1970, which is about
// 18,000 years, and a Duration at twice that.
pub const moment_limit = 1 << 59
pub const duration_limit = 1 << 60

// So a forecast only describes the program well inside that range. This is about 9,000 years on
// each side of 1970, and covers any schedule.
pub const calendar_limit = 1 << 58

pub spec fn Forecast.is_in_calendar(self) -> Bool {
  -calendar_limit <= min(@ready, @at) and max(@ready, @closes) <= calendar_limit
}

pub spec fn delay(estimate: Estimate, pace: Pace) -> Int {
  if pace is :slow { estimate.slow.micros() } else { estimate.typical.micros() }
}

// The time from this item's Enter to the next one's, if it's shortened as far as it may be. The
// next is loaded while it plays, and a fade has to wait for that. Only a probe is faded first.
pub spec fn needs(item: Item, delays: Delays, pace: Pace) -> Int {
  claim result >= 0

  load = delay(delays.load, pace)
  var busy = max(item.length.micros(), load)
  if item.shorten_to is some(promised) {
    fade = delay(delays.fade, pace)
    busy = if item.role is :probe {
      max(promised.micros(), 0) + fade + load
    } else {
      min(busy, max(promised.micros(), load) + fade)
    }
  }

  delay(delays.start, pace) + busy
}

// How late the first fixed event may start, for a slow player to start each later one inside its
// window. That's never outside its own. It leaves out any that would typically be lost even with
// the first start at `soonest`, and is none if that's all of them.
pub spec fn latest_start(items: [Item], soonest: Int, delays: Delays) -> Int? {
  item = try items.first()
  if item.role is :fixed(window) and soonest <= window.closes.micros() {
    next = max(soonest, window.at.micros()) + needs(item, delays, :typical)
    limit = latest_start(items[1..], next, delays) else return window.closes.micros()
    max(window.at.micros(), min(window.closes.micros(), limit - needs(item, delays, :slow)))
  } else {
    latest_start(items[1..], soonest, delays)
  }
}

// Whether the event could still follow an item that's entered then, even with a slow player.
pub spec fn Forecast.is_in_window(self, item: Item, enter: Int) -> Bool {
  enter + needs(item, @delays, :slow) + delay(@delays.start, :slow) <= @closes
}

// Whether the event would typically start inside its window, if nothing were played before it.
pub spec fn Forecast.is_event_open(self) -> Bool {
  @ready + delay(@delays.start, :typical) <= @closes
}

// How long the first `count` items take. A lineup says of each item whether it's played.
pub spec fn Forecast.time_for(self, lineup: [Bool], count: Int, pace: Pace) -> Int {
  claim result >= 0

  if count <= 0 { return 0 }
  earlier = @time_for(lineup, count - 1, pace)
  if count <= @items.size and count <= lineup.size and lineup[count - 1] {
    earlier + needs(@items[count - 1], @delays, pace)
  } else {
    earlier
  }
}

// How late this lineup typically makes the event.
pub spec fn Forecast.lateness(self, lineup: [Bool]) -> Int {
  @ready + @time_for(lineup, @items.size, :typical) + delay(@delays.start, :typical) - @at
}

// Whether every item of the lineup has its turn while it's still inside its window.
pub spec fn Forecast.keeps_windows(self, lineup: [Bool]) -> Bool {
  lineup.size == @items.size and every index in 0..@items.size {
    if lineup[index] {
      @is_in_window(@items[index], @ready + @time_for(lineup, index, :typical))
    }
  }
}

pub spec fn Forecast.is_on_time(self, lineup: [Bool]) -> Bool {
  @lateness(lineup) <= min(0, @leeway())
}

// How much lateness the event's window can take, on top of a slow load, a slow fade and two slow
// starts. It's negative if the window is too narrow even for those.
spec fn Forecast.leeway(self) -> Int {
  margin = spread(@delays.load) + spread(@delays.fade) + 2 * spread(@delays.start)
  @closes - @at - margin
}

spec fn spread(estimate: Estimate) -> Int { delay(estimate, :slow) - delay(estimate, :typical) }

pub spec fn Forecast.is_within_allowance(self, lineup: [Bool]) -> Bool {
  @lateness(lineup) <= 2_000_000 and @keeps_windows(lineup)
}

// Whether this item is required, and would be inside its window if nothing optional were played.
pub spec fn Forecast.is_owed(self, index: Int) -> Bool {
  0 <= index < @items.size
    and @items[index].role is :required
    and @is_in_window(@items[index], @ready + @time_owed(index))
}

// How long those take, among the first `count` items.
pub spec fn Forecast.time_owed(self, count: Int) -> Int {
  claim result >= 0

  if not (0 < count <= @items.size) { return 0 }
  earlier = @time_owed(count - 1)
  item = @items[count - 1]
  if item.role is :required and @is_in_window(item, @ready + earlier) {
    earlier + needs(item, @delays, :typical)
  } else {
    earlier
  }
}

// Whether both items are optional, and the stated order doesn't drop `index` before `other`.
pub spec fn outlasts(items: [Item], index: Int, other: Int) -> Bool {
  0 <= index < items.size
    and 0 <= other < items.size
    and items[index].role is :optional(order)
    and items[other].role is :optional(other_order)
    and (order > other_order or (order == other_order and index >= other))
}

// The least that's played if this optional item is.
pub spec fn Forecast.lineup_with(self, optional: Int) -> [Bool] {
  claim result.size == @items.size
  claim every index in 0..@items.size {
    result[index] == (@is_owed(index) or outlasts(@items, index, optional))
  }

  range_list(0, @items.size).map(index => @is_owed(index) or outlasts(@items, index, optional))
}

// Whether this item is optional, and there's no need to drop it.
pub spec fn Forecast.fits(self, index: Int) -> Bool {
  if not (0 <= index < @items.size and @items[index].role is :optional(_)) { return false }
  lineup = @lineup_with(index)
  @is_on_time(lineup) or (@items[index].has_allowance and @is_within_allowance(lineup))
}

// Whether a slow player could get through a probe that's entered then, and the required items that
// would play without it, with the event on time.
pub spec fn Forecast.has_time_for(self, probe: Item, enter: Int) -> Bool {
  busy = needs(probe, @delays, :slow) + @time_for(@owed(), @items.size, :slow)
  enter + busy + delay(@delays.start, :typical) <= @at + min(0, @leeway())
}

pub spec fn Forecast.owed(self) -> [Bool] {
  range_list(0, @items.size).map(index => @is_owed(index))
}

// All that's due to be played.
pub spec fn Forecast.lineup(self) -> [Bool] {
  range_list(0, @items.size).map(index => @is_owed(index) or @fits(index))
}

// When the air has to be clear, for a slow player to get through that and start the event on time.
pub spec fn Forecast.clear_by(self) -> Int {
  @at - @lead() - @time_for(@lineup(), @items.size, :slow)
}

// How long before the event's time the last item has to be over.
spec fn Forecast.lead(self) -> Int {
  max(delay(@delays.start, :slow), delay(@delays.start, :typical) - @leeway())
}

// The last Enter from which a slow player could play every item whole, and start the event on time.
pub spec fn Forecast.spare_until(self) -> Int { @at - @lead() - slow_time_whole(@items, @delays) }

pub spec fn slow_time_whole(items: [Item], delays: Delays) -> Int {
  claim result >= 0

  items.sum(item => {
    whole = delay(delays.start, :slow) + max(item.length.micros(), delay(delays.load, :slow))
    if item.role is :probe { max(whole, needs(item, delays, :slow)) } else { whole }
  })
}

// The Enter of a filler's fade that, even if it's slow, is over by then.
pub spec fn Forecast.filler_fade(self) -> Int { @spare_until() - delay(@delays.fade, :slow) }

// Whether a filler that's entered then typically gets 5 s before that, and a slow player can load
// what follows.
pub spec fn Forecast.has_time_for_filler(self, enter: Int) -> Bool {
  enter + delay(@delays.start, :typical) + 5_000_000 <= @filler_fade()
    and enter + delay(@delays.start, :slow) + delay(@delays.load, :slow) <= @filler_fade()
}

// Otherwise an item could lose its allowance, by being dropped ahead of one that has none.
pub spec fn is_allowance_in_order(items: [Item]) -> Bool {
  every index in 0..items.size {
    every other in 0..items.size {
      if outlasts(items, index, other) and items[other].has_allowance { items[index].has_allowance }
    }
  }
}

// Whether the planner's answer for this forecast is claimed.
pub spec fn Forecast.is_covered(self) -> Bool {
  @is_in_calendar() and is_allowance_in_order(@items)
}

// This leaves out the delays, so that it holds even if they've been accounted for wrongly above.
pub spec fn Forecast.can_be_over(self, item: Item, start: Moment) -> Bool {
  over = (start + min(item.length, item.shorten_to else item.length)).micros()
  over <= @closes and (item.role is :required or over <= @at + 2_000_000)
}

// This leaves out the margins and `spare_until`, so that it holds even if those are wrong.
pub spec fn Forecast.is_on_time_after_filler(self, enter: Moment) -> Bool {
  start = delay(@delays.start, :typical)
  faded = enter.micros() + start + delay(@delays.load, :typical) + delay(@delays.fade, :typical)
  faded + typical_time_whole(@items, @delays) + start <= @at
}

spec fn typical_time_whole(items: [Item], delays: Delays) -> Int {
  items.sum(item => needs(Item { ..item, shorten_to: none }, delays, :typical))
}

// The fixed events that a typical player starts inside their windows, if nothing can start before
// `soonest` and no other item is played.
pub spec fn events_kept(items: [Item], soonest: Int, delays: Delays) -> [Item] {
  item = items.first() else return []
  if item.role is :fixed(window) and soonest <= window.closes.micros() {
    next = max(soonest, window.at.micros()) + needs(item, delays, :typical)
    [item] + events_kept(items[1..], next, delays)
  } else {
    events_kept(items[1..], soonest, delays)
  }
}

// A delay that goes no further than `latest_start` costs no fixed event its window.
pub proof fn delay_is_harmless(items: [Item], soonest: Int, delayed: Int, delays: Delays) {
  require soonest <= delayed <= max(soonest, latest_start(items, soonest, delays) else delayed)
  claim events_kept(items, delayed, delays) == events_kept(items, soonest, delays)

  item = items.first() else return
  if item.role is :fixed(window) and soonest <= window.closes.micros() {
    at = window.at.micros()
    time = needs(item, delays, :typical)
    delay_is_harmless(items[1..], max(soonest, at) + time, max(delayed, at) + time, delays)
  } else {
    delay_is_harmless(items[1..], soonest, delayed, delays)
  }
}

// If each fixed event can use its whole window without harm to a later one, even with a slow
// player, the first one's isn't narrowed.
pub proof fn roomy_windows_stay(items: [Item], soonest: Int, delays: Delays) {
  require every index in 0..items.size {
    every later in index + 1..items.size {
      if items[index].role is :fixed(window) and items[later].role is :fixed(next) {
        window.closes.micros() + needs(items[index], delays, :slow) <= next.closes.micros()
      }
    }
  }

  require every item in items {
    if item.role is :fixed(window) { soonest <= window.closes.micros() }
  }

  claim match items.find_where(item => item.role is :fixed(_)) {
    some(first) => items[first].role is :fixed(window)
      and latest_start(items, soonest, delays) == window.closes.micros()
    none => latest_start(items, soonest, delays) is none
  }

  item = items.first() else return
  if item.role is :fixed(window) {
    roomy_windows_stay(
      items[1..],
      max(soonest, window.at.micros()) + needs(item, delays, :typical),
      delays,
    )
  } else {
    roomy_windows_stay(items[1..], soonest, delays)
  }
}

// An item that fitted, and has the allowance, still fits after a slip of 2 seconds or less that the
// event's window can take.
pub proof fn survives_a_slip(ahead: Forecast, index: Int, slip: Int) {
  spec slipped = Forecast { ..ahead, ready: ahead.ready + slip }
  spec lineup = ahead.lineup_with(index)

  require ahead.fits(index), ahead.is_on_time(lineup), ahead.items[index].has_allowance
  require 0 <= slip <= min(2_000_000, ahead.leeway())

  claim slipped.fits(index)

  // No item loses its window, so the same required items are owed and the lineup is unchanged.
  leeway_keeps_windows(slipped, lineup)
  prove every count in 0..=lineup.size {
    slipped.time_owed(count) == ahead.time_owed(count)
      and ahead.time_owed(count) <= slipped.time_for(lineup, count, :typical)
  }
}

// Spare time costs nothing. Until it's over, the first item is inside its window, and no lineup
// would make the event late, even with a slow player.
pub proof fn spare_time_is_harmless(ahead: Forecast, lineup: [Bool], enter: Int) {
  require enter <= ahead.spare_until()
  claim if ahead.items.first() is some(next) { ahead.is_in_window(next, enter) }
  claim enter + ahead.time_for(lineup, ahead.items.size, :slow) + delay(ahead.delays.start, :slow)
    <= ahead.at
}
