// The probes that time the player at launch: what they find, and when they give way.
import server/scenarios
import ../journal { Entry }
import ../main { Machine, Quirks, drive_with, night_of, overnight }
import ../probes { with_probes }
import ../rehearsal { cost, probed, rehearse, steady, story }
import ../schedule { Item, launch }
import ../stand_in { Habits }
import ./checks { check_punctual, starts }
import ./drawn { Amount, Hour, Player, Track, hourly_night, news_at }

with scenarios

test "a probe finds a slow fade before it matters" {
  text = "bed 9m shorten-to 1s; news 1m at +2m window 1s"
  slow = Habits { fade: 7s, jitter: 0 }
  expect story(text, slow, probes: 0) == "started bed, SKIPPED news, faded bed"
  expect story(text, slow, probes: 1)
    == "started (silence), faded (silence), started bed, faded bed, started news +0s"
}

// A load of a minute would count as a hang.
test "any steady player that fades within 9s is measured, and then starts the news on time" (
  player: Player,
  window: Amount,
) {
  habits = Habits {
    load: 99ms * player.load,
    start: 10ms * player.start,
    fade: 15ms * player.fade,
    jitter: 0,
  }

  items = probed("bed 1h shorten-to 1s; news 1m at +10m window {10 * window}ms")
  log = rehearse(items, habits)
  expect log.count(entry => entry.event is :confirmed(sent) and sent.command == :fade("(silence)"))
    == 3
  check_punctual(log)
}

// The log of a rehearsal with a steady stand-in.
fn rehearsed(text: Str, delays: Str = "") -> Text {
  night_of(
    text,
    Machine { launch: "2027-01-08T23:40:00" },
    "rehearse night --jitter 0 {delays}",
  ).stdout
}

const punctual = "Least punctual fixed start: +0.000s."

test "a player that's slow to load has its fade measured, and the news is on time" {
  delays = "--load {each("2s", "3s", "12s")} --fade 8s"
  log = rehearsed("bed 9m shorten-to 2s\nnews 3m at +5m window 1s", delays)
  expect log.contains("\n2 started, 1 shortened, 0 dropped, 0 faults. {punctual}")
}

test "a player that's slow to load doesn't cost the symphony its place" {
  text = "bed 20m shorten-to 1m\nsymphony 47m\nnews 3m at +1h window 1s"
  log = rehearsed(text, "--load 3s --fade 8s")
  expect log.contains("ended     symphony") and log.contains("0 faults. {punctual}")
}

test "a player that won't load the probes gets a fault for each, and the night goes on" {
  player = Quirks { refuses: "load (silence) 10s", refusals: 99 }
  night = drive_with(player, "talk 2s\nnews 2s at +20s")
  expect night.stdout.count("REFUSED   load (silence) 10s") == 3
  expect night.exit_code == 1 and night.stdout.contains("ended     talk")
  expect night.stdout.contains("\n2 started, 0 shortened, 0 dropped, 3 faults. {punctual}")
}

test "a launch partway through the night reports what it missed, and then probes" {
  text = "a 1m; early 1m at 23:00; b 1m; news 1m at 01:00"
  expect story(text, Habits {}, probes: 1)
    == "SKIPPED a, SKIPPED early, started (silence), faded (silence), started b, started news +108.9ms"
}

test "the overnight example starts its midnight news on time, though it's launched late" {
  night = night_of(
    overnight,
    Machine { launch: "2027-01-08T23:40:00" },
    "rehearse night --jitter 0 --fade 8s",
  )
  expect night.stdout.contains("00:00:00.000  started   news")
}

test "with no time for a probe, the guesses are used" {
  habits = Habits { load: 808ms, start: 447ms, jitter: 0 }
  expect story("a 4.2s optional 0; news 1s at +5.9s", habits, probes: 1)
    == "skipped (silence), started a, started news +2ms"
}

test "the probes still give way to a talk that can play" {
  log = rehearsed("symphony 47m\ntalk 57s\nnews 3m at +1m window 1s")
  expect log.count("no time to measure the player") == 3 and log.contains("SKIPPED   symphony")
  expect log.contains("ended     talk") and log.contains("1 fault. {punctual}")
}

test "when it's too close to call, the guesses decide between the probes and a required item" {
  night = night_of("a 20.6s\nb 32.3s\nnews 3s at +53.9s window 1s")
  expect night.stdout.count("started   (silence)") == 3 and night.stdout.contains("SKIPPED   b")
  expect night.exit_code == 1
  expect night.stdout.lines().last()
    == "2 started, 0 shortened, 0 dropped, 1 fault. {punctual} Dead air: 24.000s."
}

test "a probe is left out as it would be if an ident's window had been written narrow" {
  expect cost("ident 9s at +9s") == "skipped (silence)"
  expect cost("ident 9s at +9s; news 1m at +19s window 1s")
    == "skipped (silence), skipped (silence), skipped (silence), started news +0s"
}

test "a probe that couldn't be faded isn't followed by one that costs the news its window" {
  expect cost("news 1m at +21s", Habits { ..steady, fade: 12s })
    == "refused fade (silence), skipped (silence), skipped (silence), started news +0s"
}

// Only the first probe has to go by guesses.
test "however slowly a steady player loads and fades, no later probe makes anything late" (
  talk: Amount?,
  lead: Amount,
  fade: Amount,
  slow_load: Amount?,
  player: Player,
) {
  var items = List<Item>()
  if talk is some(amount) { items.push(Item { name: "talk", length: 100ms * amount }) }
  extra = 30ms * (slow_load else 0)
  items.push(news_at(launch + 100ms * (lead + (talk else 0)) + extra * 2))

  habits = Habits { ..player.habits(), load: player.habits().load + extra, fade: 50ms * fade }
  log = rehearse(with_probes(items, launch), habits)

  // The first may cost the talk or the news its place, and the others don't give way to that.
  once = rehearse(with_probes(items, launch, count: 1), habits)
  expect faults(log) == faults(once)
  if faults(once).is_empty() and starts(log).count(((item, _)) => item.role is :probe) > 1 {
    check_punctual(log)
  }
}

fn faults(log: [Entry]) -> List<journal.Event> {
  log.filter(entry => entry.is_fault()).map(entry => entry.event)
}

fn probes_played(items: [Item], habits: Habits) -> Int {
  log = rehearse(items, habits)
  starts(log).count(((item, _)) => item.role is :probe)
}

test "the probes aren't left out for a symphony that can't play anyway" {
  log = rehearsed("symphony 47m\nambient 40m shorten-to 1m\nnews 3m at +30m window 1s", "--fade 7s")
  expect log.count("faded     (silence)") == 3 and log.contains("SKIPPED   symphony")
  expect log.contains("\n2 started, 1 shortened, 0 dropped, 1 fault. {punctual}")
}

test "a required item that can't end before the news costs no probe its place" (
  hour: Hour,
  position: u8,
  excess: Track,
  player: Player,
) {
  items = hourly_night([hour], false)
  time_left = (items[items.size - 1].window() else panic("the news is last")).closes - launch
  track = excess.item(items.size)
  var overfull = copy items
  overfull.insert(3 + Int(position) % (hour.tracks.size + 1), Item {
    name: "epic",
    length: time_left + track.length,
    shorten_to: track.shorten_to.map(kept => time_left + kept),
  })

  habits = player.leisurely_habits()
  expect probes_played(overfull, habits) == probes_played(items, habits)
}

test "a probe that's loaded isn't left out for a talk that there's no longer time to load" {
  text = "talk 50s; bed 9m shorten-to 1s optional 1; news 1m at +70s window 1s"
  expect cost(text, Habits { ..steady, load: 12s }).starts_with("SKIPPED talk")
}

test "the probes aren't left out for news that has only just been missed" {
  (clock, load) = each(("23:00:04.5", "900ms"), ("22:59:50", "12s"))
  night = night_of(
    overnight,
    Machine { launch: "2027-01-08T{clock}" },
    "rehearse night --jitter 0 --load {load} --fade 8s",
  )
  expect night.stdout.count("faded     (silence)") == 3
    and night.stdout.contains("1 fault. {punctual}")
}

test "a fixed event that's too soon after launch to start costs no probe its place" (
  soon: Amount,
  player: Player,
) {
  habits = Habits { ..player.leisurely_habits(), load: 1.2s + 20ms * player.load }
  text = "talk 1s; pips 1s at +{soon}ms window {soon}ms; bed 1h shorten-to 1s; news 1m at +5m"
  expect probes_played(probed(text), habits) == 3
}

test "an event that seemed missed still starts if the player is quick, and isn't faded for probes" {
  quick = Habits { load: 10ms, start: 10ms, jitter: 0 }
  text = "top 9m at +500ms window 500ms shorten-to 1s; news 1m at +1m window 1s"
  expect cost(text, quick) == "skipped (silence), ".repeat(3) + "faded top, started news +0s"
  expect cost(text.replace("9m", "9s"), quick) == "started news +0s"
}
