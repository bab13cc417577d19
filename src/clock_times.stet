// Works out which instants a schedule's times mean. An overnight schedule crosses midnight, and
// twice a year it crosses a change of the clocks.
import time
import zone { LocalTime, Zone }

// A longer gap between two times of day is more likely two lines that were swapped.
const longest_gap = 12h

const distant_past = Moment.epoch() - forever

pub type ClockTime = after_launch(Duration) | exact(Moment) | of_day(time.TimeOfDay)

pub fn parse(word: Str) -> ClockTime? {
  if word.strip_prefix("+") is some(offset) {
    return :after_launch(try time.parse_duration(offset))
  }

  if time.TimeOfDay.parse(word) is some(shown) { return :of_day(shown) }
  :exact(try time.parse(word))
}

pub table Problem | message: Str {
  out_of_order    | "this time isn't after the one before it"
  too_far_on      | "a time of day has to come within 12 hours after the time before it"
}

pub data BadTime { index: Int, problem: Problem }

// The last time is over `tail` after it has come. A time is none if it's lost, because the clocks
// go forward and leave it no room before the next.
pub fn resolve(times: [ClockTime], tail: Duration, launch: Moment, local: Zone) -> List<Moment?> {
  placed = place_tonight(times, tail, launch, local)
  for index, each in placed {
    if each.problem is some(problem) { fail BadTime { index, problem } }
  }

  lose_overtaken(placed.map(each => each.moment))
}

// If the schedule begins with times of day, they fall on the earliest day for which they aren't all
// over at `launch`, or lead up to an exact time in a night that isn't.
fn place_tonight(times: [ClockTime], tail: Duration, launch: Moment, local: Zone) -> List<Placed> {
  today = local.to_local(launch).date
  leading = times.find_where(written => written is not :of_day(_)) else times.size
  var placed = List<Placed>()
  for day in days_around(today, [-1, 0, 1]) {
    placed = place_all(times, day, launch, local)
    last_leading = placed[..leading].last() else break
    leads_on =
      times.get(leading) is some(:exact(next)) and next - last_leading.moment <= longest_gap
    last = if leads_on { placed[placed.size - 1] } else { last_leading }
    if last.moment + tail >= launch { break }
  }

  placed
}

// Keeps only the moments that come before all those after them.
fn lose_overtaken(moments: [Moment]) -> List<Moment?> {
  var kept = List<Moment?>(), next: Moment? = none
  for moment in reverse moments {
    is_lost = next is some(later) and moment >= later
    if not is_lost { next = moment }
    kept.push(if is_lost { none } else { next })
  }

  kept.reversed()
}

// An event is due at its `moment`. Whether the schedule is in order goes by `rank`, which is when
// the station's clock gets to the time that it would show for the event on any other night. They
// differ only once the clocks have gone forward. Here London's do so at 01:00 UTC, three hours
// after launch:
//
//   written   moment   rank
//   00:30     00:30    00:30
//   01:30     01:30    just before 01:00, when the clock jumps over it
//   02:00     01:00    01:00
//   +5h       03:00    02:00, when the clock shows 03:00
//
// So 01:30 and then 02:00 are in order, though the first is due after the second, and is lost.
data Placed { moment: Moment, rank: Moment, problem: Problem? = none }

fn Placed.new(moment: Moment) -> Placed { Placed { moment, rank: moment } }

fn Placed.is_by_old_clock(self) -> Bool { @rank < @moment }

// A moment that was reckoned as if the clocks hadn't changed after `since`.
fn Placed.by_old_clock(moment: Moment, since: Moment, local: Zone) -> Placed {
  jump = 1s * (local.offset_at(moment).seconds - local.offset_at(since).seconds)
  if jump <= 0s { return Placed(moment) }

  // The new clock shows that time sooner, unless it has jumped over it.
  var rank = moment - jump
  if local.next_change(rank) is some(change) and change <= moment { rank = change - 1us }
  Placed { moment, rank }
}

fn place_all(
  times: [ClockTime],
  first_day: time.Date,
  launch: Moment,
  local: Zone,
) -> List<Placed> {
  var placed = List<Placed>(), latest = Latest {}
  for written in times {
    next = match written {
      :after_launch(offset) => Placed.by_old_clock(launch + offset, launch, local)
      :exact(moment) => Placed(moment)
      :of_day(shown) if placed.last() is some(before) => next_showing(shown, before, local)
      :of_day(shown) => showings(shown, first_day, local)[0]
    }

    previous = placed.last() else next
    problem = if written is :of_day(_) {
      latest.add_time_of_day(next, previous)
    } else {
      latest.add_instant(next)
    }

    // A problem only counts on the day that's chosen, so a time that has one gets a moment that
    // doesn't make the schedule look longer than it is.
    if problem is not none {
      placed.push(Placed { ..previous, problem })
    } else {
      placed.push(Placed { ..next, rank: max(next.rank, previous.rank) })
    }
  }

  placed
}

// The last good time of day, and the last good instant, which is exact or counts from launch. The
// clocks can carry a time past one of the other kind, so the time just before isn't enough to go
// by.
data Latest { time_of_day: Placed = Placed(distant_past), instant: Moment = distant_past }

// On London's short night, 01:30 may come before 02:00, and not after it.
fn Latest.add_time_of_day(edit self, next: Placed, previous: Placed) -> Problem? {
  if next.rank < @time_of_day.rank { return :out_of_order }
  if next.moment - previous.moment > longest_gap { return :too_far_on }
  @time_of_day = next
  none
}

// On that night, 01:30 may be followed by an exact 01:15 UTC, since the clock has jumped over 01:30
// by then. It can't be followed by +3h15m, which is the same instant, since that goes by the old
// clock too.
fn Latest.add_instant(edit self, next: Placed) -> Problem? {
  time_of_day = if next.is_by_old_clock() { @time_of_day.moment } else { @time_of_day.rank }
  if next.moment <= max(@instant, time_of_day) { return :out_of_order }
  @instant = next.moment
  none
}

// The first time after `before` that the station's clock shows `shown`, or would have.
fn next_showing(shown: time.TimeOfDay, before: Placed, local: Zone) -> Placed {
  for date in days_around(local.to_local(before.rank).date, [0, 1]) {
    for showing in showings(shown, date, local) {
      if showing.moment > before.moment or showing.rank > before.rank { return showing }
    }
  }

  Placed { ..before, problem: :out_of_order }
}

// A time that the clocks skip is read as if they hadn't changed yet.
fn showings(shown: time.TimeOfDay, date: time.Date, local: Zone) -> List<Placed> {
  match local.to_moment(LocalTime { date, time: shown }) {
    :unique(moment) => [Placed(moment)]
    :ambiguous(first, second) => [Placed(first), Placed(second)]
    :skipped(earlier, later) => [Placed.by_old_clock(later, earlier, local)]
  }
}

fn days_around(day: time.Date, offsets: [Int]) -> List<time.Date> {
  offsets.filter_map(offset => day.plus_days(offset))
}
