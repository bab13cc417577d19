// What is faded, dropped or skipped for the next fixed event, and when.
import server/scenarios
import ../hindsight { Speed }
import ../journal { Entry }
import ../main { night_of }
import ../probes { with_probes }
import ../rehearsal { cost, rehearse, steady, story }
import ../schedule { Item, Window, launch }
import ../stand_in { Habits }
import ./checks { check_punctual, check_rules, starts }
import ./drawn { Amount, Hour, Order, Player, Track, hourly_night, news_at, speed_of }

test "the further the schedule slips, the more gives way" {
  text = "talk 1m; bed 1m shorten-to 30s; b 20s optional 2; a 20s optional 1; news 1m at +170s"
  expect story(text, Habits {}, probes: 0)
    == "started talk, started bed, started b, started a, started news +22.5ms"
  expect story(text, Habits { overrun: 40s }, probes: 0)
    == "started talk, started bed, faded bed, started b, dropped a, SKIPPED news"
  expect story(text, Habits { overrun: 70s }, probes: 0)
    == "started talk, started bed, dropped a, dropped b, faded bed, started news +52.2ms"
}

test "nothing is dropped if shortening is enough, even for a narrow window" {
  text = "bed 9m shorten-to 1s; a 20s optional 1; news 1m at +2m window 10ms"
  expect story(text, Habits { load: 8s, fade: 4s, jitter: 0 }, probes: 0)
    == "started bed, faded bed, started a, started news +0s"
}

test "an optional item that can never fit takes the lower-numbered ones with it" with scenarios {
  text = "a 3m optional 1\nb 3m optional 2\nepic 61m optional 3\nnews 3m at +1h"
  expect cost(text) == "dropped a, dropped b, dropped epic, started news +0s"

  night = night_of(text)
  expect night.exit_code == 0
  expect night.stdout.lines().last()
    == "1 started, 0 shortened, 3 dropped, 0 faults. Least punctual fixed start: +0.000s."
}

test "the rules hold on any night, however uneven the player" (
  hours: List<Hour>,
  player: Player,
  overrun: Amount?,
  is_roomy: Bool,
) {
  items = hourly_night(hours, is_roomy)
  habits = Habits { ..player.habits(), jitter: 100, overrun: 20ms * (overrun else 0) }
  check_rules(items, rehearse(items, habits))
}

test "with a steady player and room enough, nothing is missed and the news is exactly on time" (
  hours: List<Hour>,
  player: Player,
) {
  items = hourly_night(hours, true)
  log = rehearse(items, player.habits())
  check_rules(items, log)
  check_punctual(log)
}

// The hour is as long as its tracks need, less the first `drops` of the optional ones, and with
// the rest whole or at their shortest.
data TightHour { tracks: List<Track>, drops: Order, is_whole: Bool, fit: Fit }
type Fit = exact | barely_short | spare(Amount)

// The hour's items, beginning with the fixed event at `top`, and the time at which it ends.
fn TightHour.items(self, top: Moment, first_number: Int, speed: Speed) -> (List<Item>, Moment) {
  var items: List<Item> = [news_at(top)]
  for number, track in @tracks { items.push(track.item(first_number + number)) }

  var fitted = items.map(item => if @is_whole { Item { ..item, shorten_to: none } } else { item })
  for _ in 0..@drops { _ = drop_one(edit fitted) }
  extra = match @fit {
    :barely_short if fitted.any(item => item.role is :optional(_)) => -1us
    :exact | :barely_short => 0s
    :spare(amount) => 10ms * amount
  }

  (items, speed.start_after(fitted, top) + extra)
}

fn drop_one(edit items: List<Item>) -> Item? {
  orders = items.filter_map(item => if item.role is :optional(order) { order } else { none })
  lowest = try orders.min()
  items.remove(try items.find_where(item => item.role == :optional(lowest)))
}

test "a steady player drops just what doesn't fit, and fades no sooner than a slow one would need" (
  hours: List<TightHour>,
  player: Player,
) {
  habits = player.habits()
  speed = speed_of(habits)
  var scheduled = List<Item>(), too_many = List<Item>(), top = launch + 1m
  for hour in hours {
    var (items, end) = hour.items(top, scheduled.size, speed)
    scheduled.extend(items)
    while speed.start_after(items, top) > end {
      too_many.push(drop_one(edit items) else panic("the required items fit"))
    }

    top = end
  }

  probed_night = with_probes(scheduled + [news_at(top)], launch)
  log = rehearse(probed_night, habits)
  check_rules(probed_night, log)
  check_punctual(log)
  check_fades(log, speed.with_margin())
  expect too_many
    == log.filter_map(entry => if entry.event is :dropped(item) { item } else { none })
}

// Each fade ended its item sooner, and a later one would have had a slow player miss the news.
fn check_fades(log: [Entry], slow: Speed) {
  var started = launch
  for line, entry in log {
    :confirmed(sent) = entry.event else continue
    if sent.command is :start(_) { started = entry.time }
    if sent.command is not :fade(_) or sent.item.role is :probe { continue }
    expect entry.time < started + sent.item.length

    later = starts(log[line..])
    count = later.find_where(((item, _)) => item.role is :fixed(_)) else panic("the news is last")
    played = later[..count].map(((item, _)) => item)
    expect slow.start_after(played, sent.entered + slow.fade + slow.start) >= later[count].1
    expect slow.start_after(played, started + sent.item.length + slow.start) > later[count].1
  }
}

test "an item that runs over isn't faded when the fade would outlast the news's window" {
  text = "show 59.5s at +60s shorten-to 30s; news 1m at +120s window 1s"
  expect cost(text, Habits { ..steady, overrun: 150ms }) == "started news +0s"
}

test "an item that runs over isn't faded for a song that the fade would leave no room for" {
  text = "bed 58.5s at +60s shorten-to 30s; song 4m optional 1; news 1m at +6m"
  expect cost(text, Habits { ..steady, overrun: 300ms }) == "started news +0s"
  expect cost(text, Habits { ..steady, overrun: 1m, fade: 4s }) == "dropped song, started news +0s"
}

test "whatever an item that runs over is faded for can still start after the fade" (
  next: Track?,
  slack: Amount,
  window: Amount,
  overrun: Amount,
  player: Player,
) {
  habits = Habits { ..player.habits(), overrun: 100ms + 5ms * overrun }
  speed = speed_of(habits)
  top = launch + 1m
  var items: List<Item> = [Item { ..news_at(top), name: "bed", length: 1m }]
  if next is some(track) { items.push(track.item(1)) }
  at = speed.start_after(items, top) + 5ms * slack
  items[0].shorten_to = 1s
  items.push(Item { ..news_at(at), role: :fixed(Window { at, closes: at + 5ms * window }) })

  log = rehearse(with_probes(items, launch), habits)
  for answer in log {
    if answer.event is :confirmed(fade) | :refused(fade)
        and fade.command == :fade("bed")
        and fade.entered > top + 1m {
      for entry in log.filter(entry => fade.entered < entry.time <= answer.time) {
        expect entry.event is not :dropped(_) or fade.makes_room_for.is_empty()
        expect not (entry.event is :skipped(item) and item.role is :fixed(_))
      }
    }
  }
}
