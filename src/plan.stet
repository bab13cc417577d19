// Works backward from the next fixed event, to find what still fits before it and when the air has
// to be clear.
import ./delays { Delays, Pace }
import ./forecast {
  Forecast, calendar_limit, duration_limit, latest_start, moment_limit, needs, outlasts,
}
import ./schedule { Item, Window }

// How late optional items may make a fixed event, once another item has been faded for them.
// Dropping them then would leave silence where that item could have played.
const allowance = 2s

// The items that are waiting before a fixed event, and as much of its window as they may use.
pub type Block { items: [Item], event: Window, delays: read Delays }

// Returns none if no fixed event is waiting, and then nothing is short of time.
pub fn next_block(waiting: [Item], delays: Delays) -> Block? {
  claim match waiting.find_where(item => item.role is :fixed(_)) {
    some(count) => result is some(block)
      and block.items == waiting[..count]
      and block.delays == delays
      and waiting[count].role is :fixed(written)
      and block.event.at == written.at
      and is_narrowed(block.event, waiting[count..], delays)
    none => result is none
  }

  for index, item in waiting {
    :fixed(written) = item.role else continue
    event = narrow(written, waiting[index..], delays)
    return Block { items: waiting[..index], event, delays }
  }

  none
}

// Narrows the first item's window just enough for the later fixed events to keep theirs.
fn narrow(written: Window, items: [Item], delays: Delays) -> Window {
  proved require items.first()?.role == :fixed(written)
  claim result.at == written.at and is_narrowed(result, items, delays)

  // No event starts early, so narrowing the window to before `floor` wouldn't help the later ones.
  var closes = written.closes, floor = written.at

  // The next event can typically start `soonest` after the first one's time. A slow player needs
  // `lead` to get through the events before it, with no gaps.
  var soonest = 0s, lead = 0s
  spec var exact_start = written.at.micros()
  spec var exact_lead = 0
  for index, item in items {
    invariant written.at <= floor <= closes and exact_lead >= 0
    invariant soonest.micros() == min(exact_start - written.at.micros(), duration_limit)
    invariant lead.micros() == min(exact_lead, duration_limit)
    invariant if written.at.micros() >= -calendar_limit {
      latest_start(items, written.at.micros(), delays)
        == match latest_start(items[index..], exact_start, delays) {
          some(limit) => min(closes.micros(), max(floor.micros(), limit - exact_lead))
          none => closes.micros()
        }
    }

    :fixed(window) = item.role else continue
    if soonest > window.closes - written.at { continue }  // It's lost anyway.

    closes = min(closes, max(floor, window.closes - lead))
    floor = max(floor, window.at - lead)
    if floor >= closes { break }  // This is what keeps a step from reading the whole night.

    soonest = max(soonest, window.at - written.at) + least_time(item, delays, :typical)
    lead += least_time(item, delays, :slow)
    spec exact_start = max(exact_start, window.at.micros()) + needs(item, delays, :typical)
    spec exact_lead += needs(item, delays, :slow)
  }

  Window { at: written.at, closes }
}

spec fn is_narrowed(event: Window, items: [Item], delays: Delays) -> Bool {
  event.at.micros() < -calendar_limit
    or latest_start(items, event.at.micros(), delays) == event.closes.micros()
}

pub spec fn Block.forecast(self, ready: Moment) -> Forecast {
  Forecast {
    items: @items,
    at: @event.at.micros(),
    closes: @event.closes.micros(),
    delays: @delays,
    ready: ready.micros(),
  }
}

// A Moment stops at each end of its range.
spec fn clamped(micros: Int) -> Int { max(-moment_limit, min(micros, moment_limit)) }

// The least time from this item's Enter to the next one's, which is loaded while this one plays.
fn least_time(item: Item, delays: Delays, pace: Pace) -> Duration {
  claim result.micros() == min(needs(item, delays, pace), duration_limit)

  load = delays.load.at(pace)
  if item.role is :probe and item.shorten_to is some(shortest) {
    // A probe is faded before the next item is loaded.
    return delays.start.at(pace) + max(shortest, 0s) + delays.fade.at(pace) + load
  }

  whole = max(item.length, load)
  shortened = item.shorten_to.map(shortest => max(shortest, load) + delays.fade.at(pace))
  delays.start.at(pace) + min(whole, shortened else whole)
}

// The end of the allowed window of an item that has no fixed time. After a later Enter, a slow
// player would leave the fixed event outside its own window.
pub fn Block.last_enter(self, item: Item) -> Moment {
  @event.closes - @delays.start.slow - least_time(item, @delays, :slow)
}

// The last Enter that would typically land the fixed event inside its window.
pub fn Block.last_event_enter(self) -> Moment { @event.closes - @delays.start.typical }

// Says of each item whether it will be played, if the first can have its Enter at `ready`.
// Shortening leaves no silence, so optional items are dropped only as far as that isn't enough.
pub fn Block.kept(self, ready: Moment) -> List<Bool> {
  spec ahead = @forecast(ready)
  claim result.size == @items.size
  claim every index in 0..@items.size {
    every other in 0..@items.size {
      if result[index] and outlasts(@items, other, index) { result[other] }
    }
  }

  claim if ahead.is_covered() {
    every index in 0..@items.size { result[index] == (ahead.is_owed(index) or ahead.fits(index)) }
  }

  var (is_kept, clear) = @kept_required(ready)
  spec required = is_kept
  queue = drop_queue(@items)
  for turn, (_, index) in reverse queue {
    invariant if ahead.is_covered() {
      clear.micros() == clamped(ahead.ready + ahead.time_for(is_kept, @items.size, :typical))
    }

    // So far it has kept the required items, the latest optional one and those that outlast it.
    invariant every other in 0..@items.size {
      is_kept[other]
        == (required[other] or (turn < queue.size and outlasts(@items, other, queue[turn].1)))
    }

    invariant if ahead.is_covered() and turn < queue.size { ahead.fits(queue[turn].1) }

    item = @items[index]

    spec before = is_kept
    is_kept[index] = true
    clear += least_time(item, @delays, :typical)
    prove if ahead.is_covered() {
      clear.micros() == clamped(ahead.ready + ahead.time_for(is_kept, @items.size, :typical))
    } by {
      forecast.time_for_one_more(ahead, before, index, @items.size)
    }

    prove if ahead.is_covered() { is_kept == ahead.lineup_with(index) }
    fits = clear <= @optional_deadline() or (item.has_allowance and @fits_allowance(is_kept, ready))
    prove if ahead.is_covered() { (clear <= @optional_deadline()) == ahead.is_on_time(is_kept) }
    prove if ahead.is_covered() { fits == ahead.fits(index) }
    if not fits {
      is_kept[index] = false
      break
    }
  }

  is_kept
}

// The required items that will be played, and when they'd leave the air clear. Nothing is given up
// for one that would miss its window anyway.
fn Block.kept_required(self, ready: Moment) -> (List<Bool>, Moment) {
  spec ahead = @forecast(ready)
  claim result.0.size == @items.size
  claim every index, is_owed in result.0 {
    if is_owed { @items[index].role is :required }
  }

  claim result.1.micros() == clamped(ahead.ready + ahead.time_for(result.0, @items.size, :typical))
  claim if ahead.is_in_calendar() {
    every index in 0..@items.size { result.0[index] == ahead.is_owed(index) }
  }

  var is_kept = List.filled(@items.size, false), clear = ready
  for index, item in @items {
    invariant if ahead.is_in_calendar() {
      clear.micros() == clamped(ahead.ready + ahead.time_owed(index))
    }

    if item.role is :required and clear <= @last_enter(item) {
      proof forecast.time_for_one_more(ahead, is_kept, index, @items.size)
      is_kept[index] = true
      clear += least_time(item, @delays, :typical)
    }
  }

  (is_kept, clear)
}

// The number and position of each optional item, in the order in which they're dropped.
fn drop_queue(items: [Item]) -> List<(Int, Int)> {
  claim every (order, index) in result {
    0 <= index < items.size and items[index].role == :optional(order)
  }

  claim every index, item in items {
    if item.role is :optional(order) { result.has((order, index)) }
  }

  claim every later in 0..result.size {
    every turn in 0..later { result[turn] < result[later] }
  }

  var queue = List<(Int, Int)>()
  for index, item in items {
    invariant every (_, earlier) in queue { earlier < index }
    invariant every later in 0..queue.size {
      every turn in 0..later { queue[turn] != queue[later] }
    }

    if item.role is :optional(order) { queue.push((order, index)) }
  }

  queue.sort()
  queue
}

// Every kept item has to be inside its window, or an optional one could cost a required one its
// place.
fn Block.fits_allowance(self, is_kept: [Bool], ready: Moment) -> Bool {
  spec ahead = @forecast(ready)
  proved require is_kept.size == @items.size
  claim if ahead.is_in_calendar() { result == ahead.is_within_allowance(is_kept) }

  var clear = ready
  for index, item in @items {
    invariant clear.micros() == clamped(ahead.ready + ahead.time_for(is_kept, index, :typical))
    invariant if ahead.is_in_calendar() {
      every earlier in 0..index {
        if is_kept[earlier] {
          ahead.is_in_window(
            @items[earlier],
            ahead.ready + ahead.time_for(is_kept, earlier, :typical),
          )
        }
      }
    }

    if not is_kept[index] { continue }
    if clear > @last_enter(item) { return false }
    clear += least_time(item, @delays, :typical)
  }

  clear + @delays.start.typical <= @event.at + allowance
}

// The positions of the optional items that will be played.
pub fn Block.kept_optional(self, ready: Moment) -> List<Int> {
  spec lineup = @kept(ready)
  claim every index: Int {
    result.has(index)
      == (0 <= index < @items.size and @items[index].role is :optional(_) and lineup[index])
  }

  var positions = List<Int>()
  for index, is_kept in @kept(ready) {
    if is_kept and @items[index].role is :optional(_) { positions.push(index) }
  }

  positions
}

// A probe that's entered then may cost an optional item its place, but nothing else. Without the
// probes, the first item could have its Enter at `ready`.
pub fn Block.has_room_to_probe(self, probe: Item, enter: Moment, ready: Moment) -> Bool {
  spec ahead = @forecast(ready)
  claim if ahead.is_in_calendar() and enter.micros() >= -calendar_limit {
    result == ahead.has_time_for(probe, enter.micros())
  }

  claim if result and enter.micros() >= -calendar_limit and ahead.closes <= calendar_limit {
    ahead.is_in_window(probe, enter.micros())
      and enter.micros() + needs(probe, @delays, :slow) <= ahead.at
  }

  (is_owed, _) = @kept_required(ready)
  var clear = enter + least_time(probe, @delays, :slow)
  spec probed = enter.micros() + needs(probe, @delays, :slow)
  for index, item in @items {
    invariant clear.micros() == min(probed + ahead.time_for(is_owed, index, :slow), moment_limit)

    if is_owed[index] { clear += least_time(item, @delays, :slow) }
  }

  prove if ahead.is_in_calendar() { is_owed == ahead.owed() }
  clear <= @optional_deadline()
}

// Without the allowance, optional items mustn't make the event late. If its window is narrow they
// have to end sooner still, or they'd push a required item past its `last_enter`.
fn Block.optional_deadline(self) -> Moment {
  margin = @delays.load.spread() + @delays.start.spread() + @delays.fade.spread()
  min(@event.at - @delays.start.typical, @event.closes - @delays.start.slow - margin)
}

// When the air has to be clear, for the fixed event to be on time even with a slow player.
pub fn Block.clear_by(self, ready: Moment) -> Moment {
  spec ahead = @forecast(ready)
  claim if ahead.is_covered() { result.micros() == clamped(ahead.clear_by()) }

  var deadline = @clear_for_event()
  spec last = deadline.micros()
  for index, is_kept in @kept(ready) {
    invariant if ahead.is_covered() {
      deadline.micros() == clamped(last - ahead.time_for(ahead.lineup(), index, :slow))
    }

    if is_kept { deadline -= least_time(@items[index], @delays, :slow) }
  }

  deadline
}

// The same, if every item is to be played whole. Any time before that is spare.
pub fn Block.spare_until(self) -> Moment {
  spec ahead = @forecast(@event.at)
  claim result <= @event.at
  claim if ahead.is_in_calendar() { result.micros() == clamped(ahead.spare_until()) }

  var deadline = @clear_for_event()
  spec last = deadline.micros()
  for index, item in @items {
    invariant deadline.micros()
      == clamped(last - forecast.slow_time_whole(@items[..index], @delays))

    whole = @delays.start.slow + max(item.length, @delays.load.slow)

    // This is `whole` for all but a probe, whose fade holds up the next load. No schedule puts a
    // probe between a lead-in and its event, but the claims about spare time cover any order.
    deadline -= max(whole, least_time(item, @delays, :slow))
  }

  deadline
}

// When the last of the items has to be over.
fn Block.clear_for_event(self) -> Moment {
  min(@event.at - @delays.start.slow, @optional_deadline())
}

// Whether this item is optional, and no other before the next fixed event should be dropped first.
// Of two with the same number, the earlier goes first.
pub spec fn is_first_to_drop(waiting: [Item], index: Int) -> Bool {
  is_before_event(waiting, index)
    and waiting[index].role is :optional(order)
    and every other in 0..waiting.size {
      if is_before_event(waiting, other) and waiting[other].role is :optional(other_order) {
        order < other_order or (order == other_order and index <= other)
      }
    }
}

// If the next item is optional and doesn't fit, nor does the one that's dropped first.
pub proof fn first_to_drop_does_not_fit(waiting: [Item], ahead: Forecast) {
  require has_allowance_in_place(waiting)
  require waiting.find_where(item => item.role is :fixed(_)) is some(count)
    and ahead.items == waiting[..count]
  claim if waiting[0].role is :optional(_) and not ahead.fits(0) {
    every index in 0..waiting.size {
      if is_first_to_drop(waiting, index) { index < ahead.items.size and not ahead.fits(index) }
    }
  }
}

pub spec fn has_allowance_in_place(waiting: [Item]) -> Bool {
  every index in 0..waiting.size {
    if waiting[index].has_allowance {
      is_droppable(waiting, index) and every other in 0..waiting.size {
        if is_droppable(waiting, other) and outlasts(waiting, other, index) {
          waiting[other].has_allowance
        }
      }
    }
  }
}

// Whether these are optional items before the next fixed event, and any others there go first.
pub spec fn are_dropped_last(waiting: [Item], positions: [Int]) -> Bool {
  every index in positions {
    is_droppable(waiting, index) and every other in 0..waiting.size {
      if is_droppable(waiting, other) and outlasts(waiting, other, index) { positions.has(other) }
    }
  }
}

spec fn is_droppable(waiting: [Item], index: Int) -> Bool {
  is_before_event(waiting, index) and waiting[index].role is :optional(_)
}

spec fn is_before_event(waiting: [Item], index: Int) -> Bool {
  0 <= index < waiting.size and every earlier in 0..index { waiting[earlier].role is not :fixed(_) }
}

pub fn first_to_drop(waiting: [Item]) -> Int? {
  claim if result is some(index) { is_first_to_drop(waiting, index) }
  claim if waiting.size > 0 and waiting[0].role is :optional(_) { result is not none }

  var first: Int? = none, lowest = 0
  for index, item in waiting {
    invariant if first is some(found) {
      0 <= found < index and waiting[found].role == :optional(lowest)
    }

    // No optional item seen so far should be dropped before `first`.
    invariant every earlier in 0..index {
      if waiting[earlier].role is :optional(other) {
        first is some(found) and (lowest < other or (lowest == other and found <= earlier))
      }
    }

    if item.role is :fixed(_) { break }
    if item.role is :optional(order) and (first is none or order < lowest) {
      first = index
      lowest = order
    }
  }

  first
}
