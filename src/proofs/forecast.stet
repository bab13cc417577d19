part of forecast

pub proof fn leeway_keeps_windows(ahead: Forecast, lineup: [Bool]) {
  require lineup.size == ahead.items.size

  about ahead.is_on_time(lineup)
  claim if ahead.lateness(lineup) <= ahead.leeway() { ahead.keeps_windows(lineup) }
}

// If an item fits, so does each that outlasts it.
pub proof fn fitting_follows_order(ahead: Forecast, index: Int, other: Int) {
  require is_allowance_in_order(ahead.items), outlasts(ahead.items, index, other)

  about ahead.fits(index), ahead.fits(other)
  claim if ahead.fits(other) { ahead.fits(index) }
}

pub proof fn time_for_one_more(ahead: Forecast, lineup: [Bool], index: Int, count: Int) {
  require lineup.size == ahead.items.size, 0 <= index < lineup.size, not lineup[index]
  claim ahead.time_for(lineup.with_item_at(index, true), count, :typical)
    == ahead.time_for(lineup, count, :typical)
      + if index < count { needs(ahead.items[index], ahead.delays, :typical) } else { 0 }

  if count > 0 { time_for_one_more(ahead, lineup, index, count - 1) }
}

pub proof fn first_takes_its_time(ahead: Forecast, lineup: [Bool]) {
  require lineup.size == ahead.items.size
  claim if lineup.first() == true {
    needs(ahead.items[0], ahead.delays, :typical) <= ahead.time_for(lineup, lineup.size, :typical)
  }
}

// The same events are kept as if the first, which is at `count`, had started on time.
pub proof fn as_if_on_time(items: [Item], count: Int, at: Int, start: Int, delays: Delays) {
  require 0 <= count < items.size, every index in 0..count { items[index].role is not :fixed(_) }
  require items[count].role is :fixed(window) and window.at.micros() == at
  require latest_start(items[count..], at, delays) is some(closes) and start <= closes
  claim events_kept(items, start, delays) == events_kept(items[count..], at, delays)

  if count > 0 {
    as_if_on_time(items[1..], count - 1, at, start, delays)
  } else if start > at {
    delay_is_harmless(items, at, start, delays)
  }
}

pub proof fn filler_leaves_time(ahead: Forecast, enter: Moment) {
  claim if ahead.has_time_for_filler(enter.micros()) { ahead.is_on_time_after_filler(enter) }
}

// Spare time is over before the air has to be clear, and just then if the event is next.
pub proof fn spare_time_ends_first(ahead: Forecast) {
  about ahead.clear_by()
  claim ahead.spare_until() <= ahead.clear_by()
  claim if ahead.items.is_empty() { ahead.spare_until() == ahead.clear_by() }
}
