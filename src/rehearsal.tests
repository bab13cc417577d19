// Generated nights, judged from the log and the schedule alone.
import zone { Zone }
import ./schedule { Item, Window }

const launch = Moment.epoch()

type Tenths = Int where 1 <= it <= 600
type Order = Int where 0 <= it <= 3
data Track { length: Tenths, order: Order?, keeps: Tenths? }
data Hour { tracks: List<Track>, room: Tenths, window: Tenths, news: Track }
data Player { load: Tenths, start: Tenths, fade: Tenths, seed: u32 }

fn Track.item(self, number: Int) -> Item {
  Item {
    name: "item{number}",
    length: 100ms * (@length + (@keeps else 0)),
    role: if @order is some(order) { :optional(order) } else { :required },
    shorten_to: @keeps.map(tenths => 100ms * tenths),
  }
}

// If `is_roomy`, each hour has time for what can't be dropped or shortened, and its delays, and the
// first has time for a probe.
fn night(hours: [Hour], is_roomy: Bool) -> List<Item> {
  var items = List<Item>(), at = launch + if is_roomy { 15s } else { 5s }, counted = 0
  for hour in hours {
    for track in hour.tracks { items.push(track.item(items.size)) }
    for item in items[counted..] {
      if is_roomy and item.role is not :optional(_) {
        at += (item.shorten_to else item.length) + 6s
      }
    }

    counted = items.size
    at += 300ms * hour.room
    role = schedule.Role.fixed(Window { at, closes: at + 10ms * hour.window })
    items.push(Item { ..hour.news.item(items.size), role })
  }

  schedule.with_probes(items, 3, launch)
}

fn Player.habits(self) -> Habits {
  Habits { load: 2ms * @load, start: 1ms * @start, fade: 3ms * @fade, jitter: 0, seed: @seed }
}

fn check_rules(items: [Item], log: [Entry]) {
  var waiting = copy items, started = launch
  for entry in log {
    gone = match entry.event {
      :confirmed(sent) if sent.command is :start(_) => {
        expect sent.item == waiting[0]
        if sent.item.role is :fixed(window) { expect sent.entered <= window.closes }
        started = entry.time
        sent.item
      }
      :confirmed(sent) if sent.command is :fade(_) => {
        expect sent.item.shorten_to is some(promised) and sent.entered - started >= promised
        continue
      }
      :dropped(item) => {
        rivals = waiting[..waiting.find_where(each => each.role is :fixed(_)) else 0]
        expect item.role is :optional(order)
          and rivals.has(item)
          and not rivals.any(rival => rival.role is :optional(other) and other < order)
        item
      }
      :skipped(item) => {
        expect item.role is not :optional(_) and entry.is_fault() == (item.role is not :probe)
        item
      }
      else => {
        // The stand-in would refuse a garbled line, and say if it had cut an item.
        expect not entry.is_fault()
        continue
      }
    }

    waiting.remove(waiting.find(gone) else panic("an item is accounted for twice"))
  }

  expect waiting.is_empty()
}

test "the rules hold on any night, however uneven the player" (
  hours: List<Hour>,
  player: Player,
  overrun: Tenths?,
  is_roomy: Bool,
) {
  items = night(hours, is_roomy)
  habits = Habits { ..player.habits(), jitter: 100, overrun: 20ms * (overrun else 0) }
  check_rules(items, run(Operator.new(items), habits, launch))
}

test "with a steady player and room enough, nothing is missed and the news is exactly on time" (
  hours: List<Hour>,
  player: Player,
) {
  items = night(hours, true)
  log = run(Operator.new(items), player.habits(), launch)
  check_rules(items, log)

  for entry in log {
    expect not entry.is_fault()
    if entry.event is :confirmed(sent) and sent.command is :start(_) {
      if sent.item.role is :fixed(window) { expect entry.time == window.at }
    }
  }
}

fn outcome(text: Str, habits: Habits, probes: Size = 0) -> Text {
  items = schedule.parse(text.replace(";", "\n"), launch, Zone.new_utc())
  operating = Operator.new(schedule.with_probes(items, probes, launch))
  outcomes = run(operating, habits, launch).filter_map(entry => {
    line = entry.line(Zone.new_utc())
    words = line.words().list()
    if words[1] is "holding" | "erased" | "loaded" | "ended" { return none }
    "{words[1]} {words[2]}"
  })

  outcomes.join(", ")
}

test "the further the schedule slips, the more gives way" {
  text = "talk 1m; bed 1m shorten-to 30s; b 20s optional 2; a 20s optional 1; news 1m at +170s"
  expect outcome(text, Habits {}) == "started talk, started bed, started b, started a, started news"
  expect outcome(text, Habits { overrun: 40s })
    == "started talk, started bed, faded bed, started b, dropped a, SKIPPED news"
  expect outcome(text, Habits { overrun: 70s })
    == "started talk, started bed, dropped a, dropped b, faded bed, started news"
}

test "nothing is dropped if shortening is enough, even for a narrow window" {
  text = "bed 9m shorten-to 1s; a 20s optional 1; news 1m at +2m window 10ms"
  expect outcome(text, Habits { load: 8s, fade: 4s, jitter: 0 })
    == "started bed, faded bed, started a, started news"
}

test "a probe finds a slow fade before it matters" {
  text = "bed 9m shorten-to 1s; news 1m at +2m window 1s"
  slow = Habits { fade: 7s, jitter: 0 }
  expect outcome(text, slow) == "started bed, SKIPPED news, faded bed"
  expect outcome(text, slow, 1)
    == "started (silence), faded (silence), started bed, faded bed, started news"
}

test "with no time for a probe, the guesses are used" {
  habits = Habits { load: 808ms, start: 447ms, jitter: 0 }
  expect outcome("a 4.2s optional 0; news 1s at +5.9s", habits, 1)
    == "skipped (silence), started a, started news"
}

test "a launch partway through the night reports what it missed, and then probes" {
  text = "a 1m; early 1m at 23:00; b 1m; news 1m at 01:00"
  expect outcome(text, Habits {}, 1)
    == "SKIPPED a, SKIPPED early, started (silence), faded (silence), started b, started news"
}
