// Works out which instants a schedule's times mean. An overnight schedule crosses midnight, and
// twice a year it crosses a change of the clocks.
import time
import zone { LocalTime, Zone }

// A longer gap between two times of day is more likely two lines that were swapped.
const longest_gap = 12h

pub type ClockTime = after_launch(Duration) | exact(Moment) | of_day(time.TimeOfDay)

pub fn parse(word: Str) -> ClockTime? {
  if word.strip_prefix("+") is some(offset) {
    return :after_launch(try time.parse_duration(offset))
  }

  if time.TimeOfDay.parse(word) is some(shown) { return :of_day(shown) }
  :exact(try time.parse(word))
}

pub table Problem | message: Str {
  out_of_order    | "this time isn't after the one before it"
  too_far_on      | "a time of day has to come within 12 hours after the time before it"
  skipped         | "the clocks go forward over this time"
}

pub data BadTime { index: Int, problem: Problem }

// If the schedule begins with times of day, they fall on the earliest day for which they aren't all
// over at `launch`, or lead up to an exact time in a night that isn't. The last time is over `tail`
// after it has come.
pub fn resolve(times: [ClockTime], tail: Duration, launch: Moment, local: Zone) -> List<Moment> {
  today = local.to_local(launch).date
  leading = times.find_where(written => written is not :of_day(_)) else times.size
  var placed = List<Placed>()
  for day in days_around(today, [-1, 0, 1]) {
    placed = place_all(times, day, launch, local)
    last_leading = placed[..leading].last() else break
    leads_on =
      times.get(leading) is some(:exact(next)) and next - last_leading.moment <= longest_gap
    last = if leads_on { placed[placed.size - 1] } else { last_leading }
    if last.moment + tail >= launch { break }
  }

  for index, each in placed {
    if each.problem is some(problem) { fail BadTime { index, problem } }
  }

  placed.map(each => each.moment)
}

// A problem only counts on the day that's chosen, so a time that has one gets a moment that
// doesn't make the schedule look longer than it is.
data Placed { moment: Moment, problem: Problem? = none }

fn place_all(
  times: [ClockTime],
  first_day: time.Date,
  launch: Moment,
  local: Zone,
) -> List<Placed> {
  var placed = List<Placed>()
  for written in times {
    previous = placed.last()?.moment
    var next = match written {
      :after_launch(offset) => Placed { moment: launch + offset }
      :exact(moment) => Placed { moment }
      :of_day(shown) =>
        next_showing(shown, previous else (local.start_of_day(first_day) - 1us), local)
    }

    if previous is some(before) and next.problem is none {
      if next.moment <= before {
        next = Placed { moment: before, problem: :out_of_order }
      } else if written is :of_day(_) and next.moment - before > longest_gap {
        next = Placed { moment: before, problem: :too_far_on }
      }
    }

    placed.push(next)
  }

  placed
}

// The first time after `after` that the station's clock shows `shown`, or jumps over it.
fn next_showing(shown: time.TimeOfDay, after: Moment, local: Zone) -> Placed {
  for date in days_around(local.to_local(after).date, [0, 1]) {
    match local.to_moment(LocalTime { date, time: shown }) {
      :unique(moment) | :ambiguous(moment, _) if moment > after => return Placed { moment }
      :ambiguous(_, moment) if moment > after => return Placed { moment }
      :skipped(earlier, later) if later > after => {
        return Placed { moment: max(earlier, after), problem: :skipped }
      }
      else => {}
    }
  }

  Placed { moment: after, problem: :out_of_order }  // The calendar has ended.
}

fn days_around(day: time.Date, offsets: [Int]) -> List<time.Date> {
  offsets.filter_map(offset => day.plus_days(offset))
}
