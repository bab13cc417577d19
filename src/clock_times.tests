// Returns the instants that the times mean in London, as the day and time in UTC.
fn in_london(launch: Str, words: Str) -> Text {
  london = zone.parse_posix("GMT0BST,M3.5.0/1,M10.5.0") else panic("a valid rule")
  times = words.words().map(word => parse(word) else panic("a valid time"))
  moments = resolve(times, 5m, time.parse("{launch}:00Z") else panic("a valid launch"), london)
  moments.map(due => due.map(moment => zone.format("%d/%R", moment)) else "lost").join(" ")
}

test in_london {
  // A night crosses midnight, whether it's launched before it begins or partway through.
  "2027-01-08T09:00", "23:00 00:00 05:00"                    => "08/23:00 09/00:00 09/05:00"
  "2027-01-09T02:30", "23:00 00:00 05:00"                    => "08/23:00 09/00:00 09/05:00"
  "2027-01-08T23:50", "00:00 01:00"                          => "09/00:00 09/01:00"

  // News that has just been missed isn't taken for tomorrow's.
  "2027-01-09T02:04", "02:00"                                => "09/02:00"
  "2027-01-09T02:06", "02:00"                                => "10/02:00"

  // The clocks go back, and go forward.
  "2027-10-30T22:00", "00:00 01:00 01:00 02:00"              => "30/23:00 31/00:00 31/01:00 31/02:00"
  "2027-03-27T22:00", "00:00 02:00"                          => "28/00:00 28/01:00"
  "2027-03-28T20:00", "00:00 01:00 02:00"                    => "28/23:00 29/00:00 29/01:00"

  "2027-01-08T09:00", "+90m 2027-01-20T03:00:00+01:00 04:00" => "08/10:30 20/02:00 20/04:00"
  "2027-01-08T09:00", ""                                     => ""
}

test "a time that the clocks skip is read by the old clock, and lost if the next is no later" {
  (words, moments) = each(
    ("00:00 01:00", "28/00:00 28/01:00"),
    ("00:00 01:00 02:00", "28/00:00 lost 28/01:00"),
    ("01:00 01:15 01:30 02:15", "28/01:00 lost lost 28/01:15"),
    ("01:30 2027-03-28T01:15:00Z", "lost 28/01:15"),
    ("2027-03-28T01:10:00Z 01:20 01:30", "28/01:10 28/01:20 28/01:30"),
    ("+3h45m 02:30", "lost 28/01:30"),
  )

  expect in_london("2027-03-27T22:00", words) == moments
}

test "a time's rank differs from its moment only if it goes by the old clock" {
  london = zone.parse_posix("GMT0BST,M3.5.0/1,M10.5.0") else panic("a valid rule")
  change = time.parse("2027-03-28T01:00:00Z") else panic("a valid time")
  times = ["00:30", "01:30", "02:00", "+5h"].map(word => parse(word) else panic("a valid time"))
  placed = place_tonight(times, 5m, change - 3h, london)
  expect placed.map(each => (each.moment - change, each.rank - change))
    == [(-30m, -30m), (30m, -1us), (0s, 0s), (2h, 1h)]
}

test "a time that the clocks skipped late yesterday isn't taken for today's" {
  nuuk = zone.parse_posix("<-02>2<-01>,M3.5.0/-1,M10.5.0/0") else panic("a valid rule")
  launch = time.parse("2027-03-28T22:00:00-01:00") else panic("a valid launch")
  expect resolve([parse("23:30") else panic("a valid time")], 5m, launch, nuuk)
    == [some(launch + 90m)]
}

test "times that can't be meant are refused" {
  across_the_change =
    each("02:00 01:30", "01:30 2027-03-28T00:45:00Z", "+4h +3h30m", "01:30 +3h15m")
  expect in_london("2027-03-27T22:00", across_the_change) fails BadTime {
    index: 1,
    problem: :out_of_order,
  }

  expect in_london("2027-03-27T22:00", "2027-03-28T01:10:00Z 01:30 02:05") fails BadTime {
    index: 2,
    problem: :too_far_on,
  }

  expect in_london("2027-01-08T22:00", each("03:00 02:00", "02:00 02:00")) fails BadTime {
    index: 1,
    problem: :too_far_on,
  }

  expect in_london(
    "2027-01-08T22:00",
    each("+2m +1m", "+1m +1m", "9999-12-31T23:00:00Z 01:00"),
  ) fails BadTime { index: 1, problem: :out_of_order }
}

expect parse(each("", "+", "25:00", "2am", "2027-01-08")) is none

test "a night that mixes times of day with exact ones can be launched partway through" {
  expect in_london("2027-10-31T00:30", "23:00 00:00 2027-10-31T01:00:00Z 02:00")
    == "30/22:00 30/23:00 31/01:00 31/02:00"
}

type Minutes = Int where 0 <= it < 720
data Mark { after_top: Minutes, is_exact: Bool }

test "a night's times are the same whenever it's launched, however each is written" (
  top: Minutes,
  first: Mark,
  others: List<Mark>,
  before_last: Minutes,
) {
  var marks = ([first] + others).sorted_by(mark => mark.after_top)
  marks.dedup_by(mark => mark.after_top)
  moments = marks.map(mark => Moment.epoch() + 2m * top + 1m * mark.after_top)
  var times = List<ClockTime>()
  for index, moment in moments {
    times.push(
      if marks[index].is_exact { :exact(moment) } else { :of_day(time.time_of_day(moment)) }
    )
  }

  launch = moments[moments.size - 1] - 1m * before_last
  expect resolve(times, 5m, launch, Zone.new_utc()) == moments.map(moment => some(moment))
}
