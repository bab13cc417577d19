// Works out which instants a schedule's times mean. An overnight schedule crosses midnight, and
// twice a year it crosses a change of the clocks.
import time
import zone { LocalTime, Zone }

// A longer gap between two times of day is more likely two lines that were swapped.
const longest_gap = 12h

const distant_past = Moment.epoch() - forever

pub type ClockTime = after_launch(Duration) | exact(Moment) | of_day(time.TimeOfDay)

pub fn parse(word: Str) -> ClockTime? {
  if word.strip_prefix("+") is some(offset) {
    return :after_launch(try time.parse_duration(offset))
  }

  if time.TimeOfDay.parse(word) is some(shown) { return :of_day(shown) }
  :exact(try time.parse(word))
}

pub table Problem | message: Str {
  out_of_order    | "this time isn't after the one before it"
  too_far_on      | "a time of day has to come within 12 hours after the time before it"
}

pub data BadTime { index: Int, problem: Problem }

// If the schedule begins with times of day, they fall on the earliest day for which they aren't all
// over at `launch`, or lead up to an exact time in a night that isn't. The last time is over `tail`
// after it has come. A time is none if the clocks go forward and leave it no room before the next.
pub fn resolve(times: [ClockTime], tail: Duration, launch: Moment, local: Zone) -> List<Moment?> {
  today = local.to_local(launch).date
  leading = times.find_where(written => written is not :of_day(_)) else times.size
  var placed = List<Placed>()
  for day in days_around(today, [-1, 0, 1]) {
    placed = place_all(times, day, launch, local)
    last_leading = placed[..leading].last() else break
    leads_on =
      times.get(leading) is some(:exact(next)) and next - last_leading.moment <= longest_gap
    last = if leads_on { placed[placed.size - 1] } else { last_leading }
    if last.moment + tail >= launch { break }
  }

  for index, each in placed {
    if each.problem is some(problem) { fail BadTime { index, problem } }
  }

  var moments = List<Moment?>(), next: Moment? = none
  for each in reverse placed {
    is_lost = next is some(later) and each.moment >= later
    if not is_lost { next = each.moment }
    moments.push(if is_lost { none } else { next })
  }

  moments.reversed()
}

// A problem only counts on the day that's chosen, so a time that has one gets a moment that
// doesn't make the schedule look longer than it is.
data Placed {
  moment: Moment,
  // Where the time stands among those that the clock shows. That's its moment, unless the clocks
  // have gone forward and carried it past some of them.
  rank: Moment,
  problem: Problem? = none,
}

fn Placed.new(moment: Moment) -> Placed { Placed { moment, rank: moment } }

// A moment that was reckoned as if the clocks hadn't changed after `since`.
fn Placed.by_old_clock(moment: Moment, since: Moment, local: Zone) -> Placed {
  jump = 1s * (local.offset_at(moment).seconds - local.offset_at(since).seconds)
  if jump <= 0s { return Placed(moment) }

  // The new clock shows that time sooner, unless it has jumped over it.
  var rank = moment - jump
  if local.next_change(rank) is some(change) and change <= moment { rank = change - 1us }
  Placed { moment, rank }
}

fn place_all(
  times: [ClockTime],
  first_day: time.Date,
  launch: Moment,
  local: Zone,
) -> List<Placed> {
  var placed = List<Placed>()

  // The clocks can carry a time past one of the other kind, so each kind keeps its own order too.
  var last_of_day = Placed(distant_past), last_instant = distant_past
  for written in times {
    next = match written {
      :after_launch(offset) => Placed.by_old_clock(launch + offset, launch, local)
      :exact(moment) => Placed(moment)
      :of_day(shown) if placed.last() is some(before) => next_showing(shown, before, local)
      :of_day(shown) => showings(shown, first_day, local)[0]
    }

    is_of_day = written is :of_day(_)
    is_in_order = match written {
      :of_day(_) => next.rank >= last_of_day.rank
      // It goes by the old clock, as a skipped time of day does.
      _ if next.rank < next.moment => next.moment > max(last_instant, last_of_day.moment)
      else => next.moment > max(last_instant, last_of_day.rank)
    }

    previous = placed.last() else next
    if not is_in_order {
      placed.push(Placed { ..previous, problem: :out_of_order })
    } else if is_of_day and next.moment - previous.moment > longest_gap {
      placed.push(Placed { ..previous, problem: :too_far_on })
    } else {
      if is_of_day { last_of_day = next } else { last_instant = next.moment }
      placed.push(Placed { ..next, rank: max(next.rank, previous.rank) })
    }
  }

  placed
}

// The first time after `before` that the station's clock shows `shown`, or would have.
fn next_showing(shown: time.TimeOfDay, before: Placed, local: Zone) -> Placed {
  for date in days_around(local.to_local(before.rank).date, [0, 1]) {
    for showing in showings(shown, date, local) {
      if showing.moment > before.moment or showing.rank > before.rank { return showing }
    }
  }

  Placed { ..before, problem: :out_of_order }
}

// A time that the clocks skip is read as if they hadn't changed yet.
fn showings(shown: time.TimeOfDay, date: time.Date, local: Zone) -> List<Placed> {
  match local.to_moment(LocalTime { date, time: shown }) {
    :unique(moment) => [Placed(moment)]
    :ambiguous(first, second) => [Placed(first), Placed(second)]
    :skipped(earlier, later) => [Placed.by_old_clock(later, earlier, local)]
  }
}

fn days_around(day: time.Date, offsets: [Int]) -> List<time.Date> {
  offsets.filter_map(offset => day.plus_days(offset))
}
