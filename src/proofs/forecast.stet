part of forecast

pub proof fn leeway_keeps_windows(ahead: Forecast, lineup: [Bool]) {
  require lineup.size == ahead.items.size

  about ahead.is_on_time(lineup)
  claim if ahead.lateness(lineup) <= ahead.leeway() { ahead.keeps_windows(lineup) }

  prove every index in 0..lineup.size {
    if lineup[index] {
      ahead.time_for(lineup, index, :typical) + needs(ahead.items[index], ahead.delays, :typical)
        <= ahead.time_for(lineup, lineup.size, :typical)
    }
  } by {
    less_takes_less(ahead, lineup, index + 1, lineup, lineup.size)
  }
}

// If an item fits, so does each that outlasts it.
pub proof fn fitting_follows_order(ahead: Forecast, index: Int, other: Int) {
  require is_allowance_in_order(ahead.items), outlasts(ahead.items, index, other)

  about ahead.fits(index), ahead.fits(other)
  claim if ahead.fits(other) { ahead.fits(index) }

  fewer = ahead.lineup_with(index)
  more = ahead.lineup_with(other)
  prove every count in 0..=ahead.items.size {
    ahead.time_for(fewer, count, :typical) <= ahead.time_for(more, count, :typical)
  } by {
    less_takes_less(ahead, fewer, count, more, count)
  }

  prove if ahead.keeps_windows(more) { ahead.keeps_windows(fewer) }
}

proof fn less_takes_less(ahead: Forecast, fewer: [Bool], count: Int, more: [Bool], longer: Int) {
  require fewer.size == more.size, count <= longer
  require every index in 0..fewer.size {
    if fewer[index] { more[index] }
  }

  claim ahead.time_for(fewer, count, :typical) <= ahead.time_for(more, longer, :typical)

  if longer > 0 {
    less_takes_less(ahead, fewer, min(count, longer - 1), more, longer - 1)
  }
}

pub proof fn time_for_one_more(ahead: Forecast, lineup: [Bool], index: Int, count: Int) {
  require lineup.size == ahead.items.size, 0 <= index < lineup.size, not lineup[index]
  claim ahead.time_for(lineup.with_item_at(index, true), count, :typical)
    == ahead.time_for(lineup, count, :typical)
      + if index < count { needs(ahead.items[index], ahead.delays, :typical) } else { 0 }

  if count > 0 { time_for_one_more(ahead, lineup, index, count - 1) }
}

pub proof fn time_for_nothing(ahead: Forecast, lineup: [Bool], count: Int) {
  require every is_played in lineup { not is_played }
  claim ahead.time_for(lineup, count, :typical) == 0
}

proof fn a_slip_owes_the_same(ahead: Forecast, slipped: Forecast, lineup: [Bool], count: Int) {
  require slipped == Forecast { ..ahead, ready: slipped.ready }, slipped.ready >= ahead.ready
  require slipped.keeps_windows(lineup), 0 <= count <= lineup.size
  require every index in 0..lineup.size {
    if ahead.is_owed(index) { lineup[index] }
  }

  claim slipped.time_owed(count) == ahead.time_owed(count)
  claim ahead.time_owed(count) <= slipped.time_for(lineup, count, :typical)

  if count > 0 {
    a_slip_owes_the_same(ahead, slipped, lineup, count - 1)
    prove slipped.is_owed(count - 1) == ahead.is_owed(count - 1)
  }
}

pub proof fn first_takes_its_time(ahead: Forecast, lineup: [Bool]) {
  require lineup.size == ahead.items.size
  claim if lineup.first() == true {
    needs(ahead.items[0], ahead.delays, :typical) <= ahead.time_for(lineup, lineup.size, :typical)
  }

  if lineup.size > 0 { less_takes_less(ahead, lineup, 1, lineup, lineup.size) }
}
