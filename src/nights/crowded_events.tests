// Fixed events so close together that the window of one is narrowed for those after it.
import zone { Zone }
import server/scenarios { run_command }
import ../hindsight
import ../journal { Entry }
import ../main { with_schedule }
import ../probes { with_probes }
import ../rehearsal { cost, probed, rehearse, steady, story }
import ../schedule { Item, Window, launch }
import ../stand_in { Habits }
import ./checks { check_rules, starts }
import ./drawn { Amount, Junction, Player, news_at, speed_of }

with scenarios

const ident_before_news = "top 10s at +60s; talk 23s; ident 9s at +90s; news 1m at +100s window 1s"

test "a talk is skipped if it would make an ident so late that the news was lost" {
  expect story(ident_before_news) == "SKIPPED talk, started ident +0s, started news +0s"
}

test "it's skipped however many fixed events lead up to the news" {
  expect story(ident_before_news.replace("news 1m at +100s", "pips 4s at +100s; news 1m at +105s"))
    == "SKIPPED talk, started ident +0s, started pips +0s, started news +0s"
}

test "a talk may make an ident as late as the news can take" {
  expect story(ident_before_news.replace("23s", "20.4s"))
    == "started talk, started ident +1s, started news +300ms"
  expect story(ident_before_news.replace("+90s", "+90s shorten-to 3s"))
    == "started talk, started ident +3.6s, faded ident, started news +0s"
}

test "a talk that's skipped for the news behind an ident is a fault, and one that fits isn't" {
  (talk, exit_code) = each(("23s", 1), ("20.4s", 0))
  with_schedule(
    "top 10s at +60s\ntalk {talk}\nident 9s at +90s\nnews 1m at +100s window 1s",
    () => {
      night = run_command("rehearse night --jitter 0")
      expect night.exit_code == exit_code and night.stdout.contains("started   news")
    },
  )
}

test "nothing gives way for news that an ident would cost its window anyway" {
  expect story(ident_before_news.replace("ident 9s", "ident 30s"))
    == "started talk, started ident +3.6s, SKIPPED news"
}

test "an ident whose lateness nothing could prevent goes by its written window" {
  text = ident_before_news.replace("10s at +60s; talk 23s", "33s at +60s")
  expect story(text) == "started ident +3.3s, SKIPPED news"
  expect story(text.replace("+90s", "+90s window 1s")) == "SKIPPED ident, started news +0s"
}

test "the items between two fixed events give way in their turn" {
  expect story(ident_before_news.replace("news 1m at +100s", "plug 4s; news 1m at +104s"))
    == "started talk, started ident +3.6s, SKIPPED plug, started news +0s"
}

test "news that only a typical player can save narrows the window before it to 0s, and no more" {
  text = ident_before_news.replace("ident 9s", "ident 10.7s")
  expect story(text.replace("23s", "19.21s")) == "started talk, started ident +0s, started news +1s"
  expect story(text.replace("23s", "19.211s"))
    == "SKIPPED talk, started ident +0s, started news +1s"
  expect story(text.replace("10.7s", "10.701s"))
    == "started talk, started ident +3.6s, SKIPPED news"
}

test "an item that runs over isn't faded for an ident that would then cost the news its window" {
  text = "show 29.4s at +60s shorten-to 9s; ident 9s at +90s; news 1m at +99.5s window 500ms"
  expect cost(text, Habits { ..steady, overrun: 150ms }) == "started news +0s"
  expect cost(text, Habits { ..steady, overrun: 20s })
    == "SKIPPED ident, faded show, started news +0s"
}

test "a fixed event that's lost anyway takes no time from the ones after it" {
  text = ident_before_news.replace("; news", "; pips 30s at +92s window 1s; news")
  expect story(text.replace("23s", "20.815s"))
    == "started talk, started ident +1.415s, SKIPPED pips, started news +715ms"
  expect story(text.replace("23s", "20.816s"))
    == "SKIPPED talk, started ident +0s, SKIPPED pips, started news +0s"
}

test "no room is left for loading a fixed event that's lost anyway" {
  text = "top 10s at +60s; talk 19.8s; sting 1s at +90s; pips 1s at +90.5s window 0.7s;"
    + "news 1m at +91.2s window 1s"
  expect story(text.replace("talk 19.8s;", ""))
    == "started sting +0s, SKIPPED pips, started news +901ms"
  expect story(text) == "started talk, started sting +400ms, SKIPPED pips, SKIPPED news"

  items = probed(text)
  check_lost_to_a_wasted_load(items[items.size - 1], rehearse(items, steady), steady)
}

pub fn crowded_night(junctions: [Junction], habits: Habits) -> List<Item> {
  speed = speed_of(habits)
  var at = launch + 1m
  var items: List<Item> = [news_at(at)]
  for junction in junctions {
    last = items.size - 1
    for track in junction.tracks { items.push(track.item(items.size)) }
    counted = items[last..if junction.has_room { items.size } else { last + 1 }]
    at = max(at + 1ms, speed.start_after(counted, at) - 2s + 10ms * junction.slack)
    role = schedule.Role.fixed(Window { at, closes: at + 10ms * junction.window })
    items.push(Item { ..junction.event.item(items.size), role })
  }

  with_probes(items, launch)
}

test "a steady player starts the same fixed events as if nothing else were scheduled" (
  junctions: List<Junction>,
  player: Player,
) {
  habits = player.habits()
  items = crowded_night(junctions, habits)
  log = rehearse(items, habits)
  check_rules(items, log)

  events = items.filter(item => item.role is :fixed(_) | :probe)
  bare = rehearse(events, habits)
  if events.first_where(event => skips(log, event) != skips(bare, event)) is some(event) {
    check_lost_to_a_wasted_load(event, if skips(log, event) { log } else { bare }, habits)
  }
}

fn skips(log: [Entry], item: Item) -> Bool { log.any(entry => entry.event == :skipped(item)) }

// Nothing gives way for a fixed event that's lost anyway, though the player still has to load it.
// Without that load, this event would have been in time, even after all the items that were played.
fn check_lost_to_a_wasted_load(event: Item, log: [Entry], habits: Habits) {
  speed = speed_of(habits)
  before = log[..log.find_where(entry => entry.event == :skipped(event)) else panic("it was lost")]
  expect before.any(entry => {
    entry.event is :confirmed(sent) and sent.item.role is :fixed(_) and skips(before, sent.item)
  })

  var soonest = launch
  for (item, time) in starts(before) {
    since = if item.role is :fixed(window) { max(window.at, soonest) } else { time }
    soonest = speed.start_after([item], since)
  }

  expect event.role is :fixed(window) and soonest <= window.closes
}

test "until a fixed event's narrowed window closes, the night is as if it had been written so" (
  first: Junction,
  later: List<Junction>,
  player: Player,
  overrun: Amount?,
) {
  habits = Habits { ..player.habits(), overrun: 5ms * (overrun else 0) }
  speed = speed_of(habits)
  items = crowded_night([first] + later, habits)
  count = crowded_night([first], habits).size - 1
  window = hindsight.narrowed(items[count..], speed, speed.with_margin())
  alone = items[..count] + [Item { ..items[count], role: :fixed(window) }]
  expect lead_up(items, habits, window) == lead_up(alone, habits, window)
}

// The log until the second fixed event has its Enter, or would miss this window.
fn lead_up(items: [Item], habits: Habits, window: Window) -> List<Text> {
  log = rehearse(items, habits)
  start = starts(log).filter(((item, _)) => item.role is :fixed(_)).get(1)?.1
  end = min(start else window.closes, window.closes) - habits.start
  log.filter(entry => entry.time < end).map(entry => entry.line(Zone.new_utc()))
}
