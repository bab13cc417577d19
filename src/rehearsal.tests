// Generated nights, judged from the log and the schedule alone.
import zone { Zone }
import ./protocol { Verb }
import ./schedule { Item, Window }

const launch = Moment.epoch()

type Tenths = Int where 1 <= it <= 600
type Order = Int where 0 <= it <= 3
data Track { length: Tenths, order: Order?, keeps: Tenths? }
data Hour { tracks: List<Track>, room: Tenths, window: Tenths, news: Track }
data Player { load: Tenths, start: Tenths, fade: Tenths, seed: u32 }

fn Track.item(self, number: Int) -> Item {
  Item {
    name: "item{number}",
    length: 100ms * (@length + (@keeps else 0)),
    role: if @order is some(order) { :optional(order) } else { :required },
    shorten_to: @keeps.map(tenths => 100ms * tenths),
  }
}

// If `is_roomy`, each hour has time for what can't be dropped or shortened, and its delays, and the
// first has time for a probe.
fn night(hours: [Hour], is_roomy: Bool) -> List<Item> {
  var items = List<Item>(), at = launch + if is_roomy { 15s } else { 5s }, counted = 0
  for hour in hours {
    for track in hour.tracks { items.push(track.item(items.size)) }
    for item in items[counted..] {
      if is_roomy and item.role is not :optional(_) {
        at += (item.shorten_to else item.length) + 6s
      }
    }

    counted = items.size
    at += 300ms * hour.room
    role = schedule.Role.fixed(Window { at, closes: at + 10ms * hour.window })
    items.push(Item { ..hour.news.item(items.size), role })
  }

  schedule.with_probes(items, 3, launch)
}

fn Player.habits(self) -> Habits {
  Habits { load: 2ms * @load, start: 1ms * @start, fade: 3ms * @fade, jitter: 0, seed: @seed }
}

fn check_rules(items: [Item], log: [Entry]) {
  var waiting = copy items, started = launch
  for entry in log {
    gone = match entry.event {
      :confirmed(sent) if sent.command is :start(_) => {
        expect sent.item == waiting[0]
        if sent.item.role is :fixed(window) { expect sent.entered <= window.closes }
        started = entry.time
        sent.item
      }
      :confirmed(sent) if sent.command is :fade(_) => {
        expect sent.item.shorten_to is some(promised) and sent.entered - started >= promised
        continue
      }
      :dropped(item) => {
        rivals = waiting[..waiting.find_where(each => each.role is :fixed(_)) else 0]
        expect item.role is :optional(order)
          and rivals.has(item)
          and not rivals.any(rival => rival.role is :optional(other) and other < order)
        item
      }
      :skipped(item) => {
        expect item.role is not :optional(_) and entry.is_fault() == (item.role is not :probe)
        item
      }
      else => {
        // The stand-in would refuse a garbled line, and say if it had cut an item.
        expect not entry.is_fault()
        continue
      }
    }

    waiting.remove(waiting.find(gone) else panic("an item is accounted for twice"))
  }

  expect waiting.is_empty()
}

test "the rules hold on any night, however uneven the player" (
  hours: List<Hour>,
  player: Player,
  overrun: Tenths?,
  is_roomy: Bool,
) {
  items = night(hours, is_roomy)
  habits = Habits { ..player.habits(), jitter: 100, overrun: 20ms * (overrun else 0) }
  check_rules(items, run(Operator.new(items), habits, launch))
}

test "with a steady player and room enough, nothing is missed and the news is exactly on time" (
  hours: List<Hour>,
  player: Player,
) {
  items = night(hours, true)
  log = run(Operator.new(items), player.habits(), launch)
  check_rules(items, log)

  for entry in log {
    expect not entry.is_fault()
    if entry.event is :confirmed(sent) and sent.command is :start(_) {
      if sent.item.role is :fixed(window) { expect entry.time == window.at }
    }
  }
}

// An hour whose tracks all fit, but only once the music before them has been faded. At least the
// song is optional.
data FadedHour { before: List<Track>, song: Track, after: List<Track>, window: Tenths }

fn FadedHour.items(self) -> List<Item> {
  var items: List<Item> = [Item { name: "bed", length: 24h, shorten_to: 1s }], at = launch + 1m
  for track in @before + [Track { ..@song, order: @song.order else 0 }] + @after {
    item = track.item(items.size)
    at += item.length + 6s
    items.push(item)
  }

  role = schedule.Role.fixed(Window { at, closes: at + 10ms * @window })
  items.push(Item { name: "news", length: 1m, role })
  schedule.with_probes(items, 3, launch)
}

fn as_required(item: Item) -> Item {
  if item.role is :optional(_) { Item { ..item, role: :required } } else { item }
}

fn starts(log: [Entry]) -> List<(Item, Moment)> {
  log.filter_map(entry => {
    :confirmed(sent) = entry.event else return none
    if sent.command is :start(_) { (sent.item, entry.time) } else { none }
  })
}

// Returns none if the news didn't start.
fn news_lateness(log: [Entry]) -> Duration? {
  (news, time) = try starts(log).first_where(((item, _)) => item.name == "news")
  time - (try news.window()).at
}

fn is_complete(log: [Entry]) -> Bool {
  log.all(entry => entry.event is not :dropped(_) | :skipped(_))
}

test "what a fade made room for survives any slip of up to 2s that required items would" (
  hour: FadedHour,
  player: Player,
  slow_verb: Verb,
  slip: Tenths,
  overrun: Tenths?,
) {
  items = hour.items()
  habits = Habits { ..player.habits(), overrun: 2ms * (overrun else 0) }

  // Each of these is sent no sooner than the fade.
  slow_line = match slow_verb {
    :fade => "fade bed"
    :start => "start item1"
    :load => "load item2 "
  }

  required = run_with_slip(items.map(as_required), habits, slow_line, 6ms * slip)
  if is_complete(required) and news_lateness(required) is some(late) and late <= 2s {
    log = run_with_slip(items, habits, slow_line, 6ms * slip)
    expect is_complete(log) and news_lateness(log) == late
  }
}

test "after a slow fade, no optional item plays at the cost of a fault or of more than 2s" (
  hour: FadedHour,
  player: Player,
  slip: Tenths,
) {
  items = hour.items()
  habits = player.habits()
  lost = 15ms * slip
  log = run_with_slip(items, habits, "fade bed", lost)
  check_rules(items, log)

  for (item, _) in starts(log) {
    if item.role is not :optional(_) { continue }
    expect news_lateness(log) is some(late) and late <= 2s

    // Dropping this item would have made up the time, so it would be to blame for a fault.
    if (item.shorten_to else item.length) >= lost + habits.load {
      expect not log.any(entry => entry.is_fault())
    }
  }
}

// The player takes `slip` longer than usual over a command that begins with `slow_line`.
fn run_with_slip(items: [Item], habits: Habits, slow_line: Str, slip: Duration) -> List<Entry> {
  run_with_stalls(Operator.new(items), habits, launch, line => {
    if line.starts_with(slow_line) { slip } else { 0s }
  })
}

fn outcome(text: Str, habits: Habits, probes: Size = 0) -> Text {
  items = schedule.parse(text.replace(";", "\n"), launch, Zone.new_utc())
  operating = Operator.new(schedule.with_probes(items, probes, launch))
  outcomes = run(operating, habits, launch).filter_map(entry => {
    line = entry.line(Zone.new_utc())
    words = line.words().list()
    if words[1] is "holding" | "erased" | "loaded" | "ended" { return none }
    "{words[1]} {words[2]}"
  })

  outcomes.join(", ")
}

test "the further the schedule slips, the more gives way" {
  text = "talk 1m; bed 1m shorten-to 30s; b 20s optional 2; a 20s optional 1; news 1m at +170s"
  expect outcome(text, Habits {}) == "started talk, started bed, started b, started a, started news"
  expect outcome(text, Habits { overrun: 40s })
    == "started talk, started bed, faded bed, started b, dropped a, SKIPPED news"
  expect outcome(text, Habits { overrun: 70s })
    == "started talk, started bed, dropped a, dropped b, faded bed, started news"
}

test "nothing is dropped if shortening is enough, even for a narrow window" {
  text = "bed 9m shorten-to 1s; a 20s optional 1; news 1m at +2m window 10ms"
  expect outcome(text, Habits { load: 8s, fade: 4s, jitter: 0 })
    == "started bed, faded bed, started a, started news"
}

test "a probe finds a slow fade before it matters" {
  text = "bed 9m shorten-to 1s; news 1m at +2m window 1s"
  slow = Habits { fade: 7s, jitter: 0 }
  expect outcome(text, slow) == "started bed, SKIPPED news, faded bed"
  expect outcome(text, slow, 1)
    == "started (silence), faded (silence), started bed, faded bed, started news"
}

test "with no time for a probe, the guesses are used" {
  habits = Habits { load: 808ms, start: 447ms, jitter: 0 }
  expect outcome("a 4.2s optional 0; news 1s at +5.9s", habits, 1)
    == "skipped (silence), started a, started news"
}

test "a launch partway through the night reports what it missed, and then probes" {
  text = "a 1m; early 1m at 23:00; b 1m; news 1m at 01:00"
  expect outcome(text, Habits {}, 1)
    == "SKIPPED a, SKIPPED early, started (silence), faded (silence), started b, started news"
}
