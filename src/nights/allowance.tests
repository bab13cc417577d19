// Optional items that another was faded for may make the next fixed event up to 2s late.
import zone { Zone }
import server/scenarios { run_command }
import ../decide { Sent }
import ../hindsight
import ../journal { Entry }
import ../main { with_schedule }
import ../probes { with_probes }
import ../protocol { Verb }
import ../rehearsal { cost, probed, rehearse, run_with_slip, steady }
import ../schedule { Item, Window, launch }
import ../stand_in { Habits }
import ./checks { as_scheduled, check_punctual, check_rules, news_lateness, starts }
import ./drawn { Amount, Player, Track, speed_of }

with scenarios

test "a song that the music was faded for plays, though the fade was slow" {
  text = """
    top   3m   at +60s
    talk  47m
    bed   10m  shorten-to 1m
    song  4m   optional 1
    news  3m   at +3660s
    """
  (seed, lateness) = each((183, "+0.009s"), (736, "+0.252s"))
  with_schedule(text, () => {
    night = run_command("rehearse night --seed {seed}")
    expect night.stdout.lines().last()
      == "5 started, 1 shortened, 0 dropped, 0 faults. Least punctual fixed start: {lateness}."
    expect night.stdout.contains("faded     bed") and night.stdout.contains("ended     song")
    expect night.exit_code == 0
  })
}

const faded_for_song =
  "top 3m at +60s; talk 47m; bed 10m shorten-to 1m; song 4m optional 1; news 3m at +3660s"

// A steady player's fade is sent 585ms sooner than it needs to be, in case the player is slow.
pub const spare = 585ms

test "an uneven player never loses the song that the music was faded for" {
  (text, habits) = each(
    (faded_for_song + " window 5s", Habits { jitter: 50 }),
    (faded_for_song + " window 1s", Habits {}),
  )

  for seed in 1..=300 {
    log = rehearse(probed(text), Habits { ..habits, seed: u32(seed) })
    var tally = journal.Tally.new()
    for entry in log { _ = tally.record(entry, Zone.new_utc()) }
    expect tally.line().starts_with("5 started, 1 shortened, 0 dropped, 0 faults.")
    expect news_lateness(log) is some(late) and late <= 2s
  }
}

test "a fade aims at the news's time, and the song may then make it 2s late and no more" {
  expect cost(faded_for_song, slip: each(0s, spare)) == "faded bed, started news +0s"
  expect cost(faded_for_song, slip: spare + 2s) == "faded bed, started news +2s"
  expect cost(faded_for_song, slip: spare + 2.001s) == "faded bed, dropped song, started news +0s"
}

test "after a long stall in the fade, the song is dropped and its held start is erased" {
  expect cost(faded_for_song, slip: 10s) == "faded bed, dropped song, started news +0s"
  log = run_with_slip(probed(faded_for_song), steady, "fade bed", 10s)
  expect log.any(entry => entry.event == :erased(:start("song")))
}

test "the song may use as much of a narrow window as a required item may" {
  optional = faded_for_song + " window 1s"
  required = optional.replace(" optional 1", "")
  expect cost(each(optional, required), slip: spare + 810ms) == "faded bed, started news +810ms"
  expect cost(optional, slip: spare + 811ms) == "faded bed, dropped song, started news +0s"
  expect cost(required, slip: spare + 811ms) == "faded bed, SKIPPED song, started news +0s"
}

test "the allowance stops where the news behind an ident would be lost" {
  text = faded_for_song.replace("news 3m", "ident 9s") + "; news 3m at +3669s window 1s"

  // The ident's window is as if 605ms, which brings the fade 130ms forward and can take 415ms.
  expect cost(text, slip: spare + 130ms + 415ms) == "faded bed, started news +715ms"
  expect cost(text, slip: spare + 130ms + 416ms) == "faded bed, dropped song, started news +300ms"
}

fn with_trailer() -> Text {
  faded_for_song.replace("optional 1", "optional 2; trailer 40s optional 1")
}

test "items that share the allowance are dropped in order, until the rest are within it" {
  expect cost(with_trailer(), slip: 2s) == "faded bed, started news +1.32s"
  expect cost(with_trailer(), slip: 3s) == "faded bed, dropped trailer, started news +0s"
  expect cost(with_trailer(), slip: 42s) == "faded bed, dropped trailer, started news +1.02s"
  expect cost(with_trailer(), slip: 43s)
    == "faded bed, dropped trailer, dropped song, started news +0s"
}

test "an item that didn't fit when the fade was sent has no allowance" {
  expected = "faded bed, dropped trailer, started news +0s"
  expect cost(with_trailer(), Habits { ..steady, overrun: 20s }) == expected
  expect cost(with_trailer().replace("talk 47m", "talk 51m18s")) == expected

  // This trailer is so short that it would be within 2s even after the fade.
  expect cost(with_trailer().replace("talk 47m", "talk 51m56.5s").replace("40s", "1s")) == expected
}

test "an item that nothing was faded for has no allowance" {
  expect cost(faded_for_song.replace("talk 47m; bed 10m shorten-to 1m", "talk 53m"))
    == "dropped song, started news +0s"
}

test "a probe's fade gives no allowance" {
  text = "talk 1m; song 1m optional 1; news 1m at +131s"
  expect cost(text) == "started news +0s"
  expect cost(text, Habits { ..steady, overrun: 2s }) == "dropped song, started news +0s"
}

test "a fade that no probe had time to measure gives the allowance too" {
  text = "top 1m at +3s; bed 9m shorten-to 1m; song 1m optional 1; news 1m at +5m"
  expect cost(text, Habits { ..steady, fade: 5s })
    .ends_with("(silence), faded bed, started news +810ms")
}

test "the allowance ends at the fixed event, even for an item of the same name" {
  text =
    "bed 9m shorten-to 1m; song 1m optional 1; top 1m at +5m; song 1m optional 1; news 1m at +7m"
  expect cost(text) == "faded bed, dropped song, started news +0s"
}

test "a second fade makes up what time it can, and leaves the allowance in place" {
  text = faded_for_song.replace("; song", "; drone 5m shorten-to 1m; song")
  expect cost(text, slip: 1s) == "faded bed, faded drone, started news +0s"
  expect cost(text, slip: 2s) == "faded bed, faded drone, started news +925ms"
}

// An hour whose tracks all fit, but only once the music before them has been faded. At least the
// song is optional.
data FadedHour { before: List<Track>, song: Track, after: List<Track>, window: Amount }

fn FadedHour.items(self) -> List<Item> {
  var items: List<Item> = [Item { name: "bed", length: 24h, shorten_to: 1s }], at = launch + 1m
  for track in @before + [Track { ..@song, order: @song.order else 0 }] + @after {
    item = track.item(items.size)
    at += item.length + 6s
    items.push(item)
  }

  role = schedule.Role.fixed(Window { at, closes: at + 10ms * @window })
  items.push(Item { name: "news", length: 1m, role })
  with_probes(items, launch)
}

fn as_required(item: Item) -> Item {
  if item.role is :optional(_) { Item { ..item, role: :required } } else { item }
}

fn is_complete(log: [Entry]) -> Bool {
  log.all(entry => entry.event is not :dropped(_) | :skipped(_))
}

test "what a fade made room for survives any slip of up to 2s that required items would" (
  hour: FadedHour,
  player: Player,
  slow_verb: Verb,
  slip: Amount,
  overrun: Amount?,
) {
  items = hour.items()
  habits = Habits { ..player.habits(), overrun: 2ms * (overrun else 0) }

  // Each of these is sent no sooner than the fade.
  slow_line = match slow_verb {
    :fade => "fade bed"
    :start => "start item1"
    :load => "load item2"
  }

  required = run_with_slip(items.map(as_required), habits, slow_line, 6ms * slip)
  if is_complete(required) and news_lateness(required) is some(late) and late <= 2s {
    log = run_with_slip(items, habits, slow_line, 6ms * slip)
    if overrun_fades(log).get(overrun_fades(required).size) is some(extra) {
      check_gives_up_for_the_rest(extra, items, habits)
    } else {
      expect is_complete(log) and news_lateness(log) == late
    }
  }
}

// The fades that were sent after their items should have ended.
fn overrun_fades(log: [Entry]) -> List<Sent> {
  var fades = List<Sent>(), end = launch
  for entry in log {
    :confirmed(sent) | :refused(sent) = entry.event else continue
    if sent.command is :start(_) { end = entry.time + sent.item.length }
    if sent.command is :fade(_) and sent.entered > end { fades.push(sent) }
  }

  fades
}

// Such a fade is a further slip. It may cost an optional item its place only if the others need it.
fn check_gives_up_for_the_rest(fade: Sent, items: [Item], habits: Habits) {
  faded = items.find(as_scheduled(fade.item)) else panic("it's in the schedule")
  waiting = items[faded + 1..]
  var rest = List<Item>()
  for index, item in waiting {
    if item.role is not :optional(_) or fade.makes_room_for.has(index) { rest.push(item) }
  }

  speed = speed_of(habits)
  slow = speed.with_margin()
  expect rest.size < waiting.size
    and hindsight.is_short_of_time(rest, speed, slow, fade.entered + slow.fade + slow.start)
}

test "a fade that a required item needs isn't put off for a brief optional one" {
  brief = Track { length: 1, order: none, keeps: 1 }
  after: List<Track> = [Track { length: 1, order: 0, keeps: none }, brief]
  items = FadedHour { before: [brief], song: brief, after, window: 1 }.items()
  habits = Habits { load: 120ms, start: 576ms, fade: 447ms, overrun: 246ms, jitter: 0 }
  log = rehearse(items, habits)
  check_gives_up_for_the_rest(overrun_fades(log)[1], items, habits)
  check_punctual(log)
  expect log.count(entry => entry.event is :dropped(_)) == 1
}

test "after a slow fade, no optional item plays at the cost of a fault or of more than 2s" (
  hour: FadedHour,
  player: Player,
  slip: Amount,
) {
  items = hour.items()
  habits = player.habits()
  lost = 15ms * slip
  log = run_with_slip(items, habits, "fade bed", lost)
  check_rules(items, log)

  for (item, _) in starts(log) {
    if item.role is not :optional(_) { continue }
    expect news_lateness(log) is some(late) and late <= 2s

    // Dropping this item would have made up the time, so it would be to blame for a fault.
    if (item.shorten_to else item.length) >= lost + habits.load {
      expect not log.any(entry => entry.is_fault())
    }
  }
}
