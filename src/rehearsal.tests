// Generated nights, judged from the log and the schedule alone.
import ./nights/checks { airings, as_scheduled, check_rules, starts }
import ./nights/drawn { Amount, Beds, Gap, Player, gapped_night }
import ./nights/logs { lines_of, routine, sum_up }
import ./schedule { Item, launch, read_items }
import ./stand_in { Mishap, enter_with }

pub fn rehearse(items: [Item], habits: Habits) -> List<Entry> {
  run(Operator.new(items), habits, launch)
}

// `mishap` is asked about each line, with the time of its Enter.
fn run_with_mishaps(
  items: [Item],
  habits: Habits,
  mishap: fn(Str, Moment) -> Mishap?,
) -> List<Entry> {
  run_through(Operator.new(items), habits, launch, (edit player, line, now) => {
    enter_with(mishap(line, launch + (now - origin)), edit player, line, now)
  })
}

// The player takes `slip` longer than usual over the command whose verb and name are `slow_line`.
pub fn run_with_slip(items: [Item], habits: Habits, slow_line: Str, slip: Duration) -> List<Entry> {
  run_with_mishaps(items, habits, (line, _) => {
    if line.words().list().first_items(2).join(" ") == slow_line { :stall(slip) } else { none }
  })
}

// What became of each item. If one is named "top", this begins after its start.
pub fn story(text: Str, habits: Habits = steady, probes: Size = 3) -> Text {
  items = schedule.with_probes(read_items(text), probes, launch)
  lines = lines_of(rehearse(items, habits))
  top = lines.find_where(line => (line.what, line.subject) == ("started", "top")) else -1
  sum_up(lines[top + 1..], routine + ["ended"])
}

pub const steady = Habits { jitter: 0 }

// The items of a schedule, with the probes that a run begins with.
pub fn probed(text: Str) -> List<Item> { schedule.with_probes(read_items(text), 3, launch) }

// What gave way, and how late the news was, if the fade of the bed took `slip` longer than usual.
pub fn cost(text: Str, habits: Habits = steady, slip: Duration = 0s) -> Text {
  log = run_with_slip(probed(text), habits, "fade bed", slip)
  lines = lines_of(log).filter(line => line.what != "started" or line.subject == "news")
  sum_up(lines, routine + ["ended", "faded (silence)"])
}

const short_hour = "top 10s at +60s; song 20s; news 10s at +150s"

fn with_lead_ins(text: Str, lead_ins: Str) -> Text { text.replace("; news", "; {lead_ins}; news") }

// What was heard after the top of the hour, and what gave way, in seconds after launch.
// The player refuses any line that begins with `refused`.
fn timeline(text: Str, habits: Habits = steady, refused: Str? = none) -> Text {
  log = run_with_mishaps(probed(text), habits, (line, _) => {
    if refused is some(prefix) and line.starts_with(prefix) { :refusal } else { none }
  })

  sum_up(lines_of(log), routine + ["top", "(silence)"], with_times: true)
}

test "a lead-in waits until it will end just before the news, and plays whole" {
  ident = each("ident 8s leads-in", "ident 8s leads-in shorten-to 3s")
  expect timeline(with_lead_ins(short_hour, ident))
    == "started song 70.3, ended song 90.3, started ident 141.51, ended ident 149.51, "
      + "started news 150, ended news 160"
}

test "lead-ins in a row leave room for slow starts, and for a load that outlasts one" {
  expect timeline(with_lead_ins(short_hour, "ident 8s leads-in; pip 200ms leads-in")).contains(
    "started ident 139.97, ended ident 147.97, started pip 148.365, ended pip 148.565, "
      + "started news 150"
  )
}

test "a lead-in leaves the margin of a narrow window, even one that the news narrows" {
  text = with_lead_ins(short_hour, "ident 8s leads-in")
  narrow = each(" window 100ms", "; last 1s at +160.395s window 100ms")
  expect timeline(text + narrow).contains("started ident 140.875")
}

test "with no time to spare, a lead-in is played, shortened or skipped like any required item" {
  (lead_ins, outcome) = each(
    ("ident 8s leads-in", "started ident 145.6, ended ident 153.6, started news 153.9"),
    (
      "ident 8s leads-in shorten-to 1s",
      "started ident 145.6, faded ident 149.21, started news 150",
    ),
    ("ident 20s leads-in", "SKIPPED ident 70.3, ended song 145.3, started news 150"),
  )

  text = with_lead_ins(short_hour.replace("20s", "75s"), lead_ins)
  expect timeline(text).contains(outcome)
  expect timeline(text) == timeline(text.replace(" leads-in", ""))
}

test "a lead-in that runs over can delay the news, or lose it" {
  text = with_lead_ins(short_hour, "ident 8s leads-in")
  expect timeline(text, Habits { ..steady, overrun: 2s }).contains("started news 151.81")
  expect timeline(text, Habits { ..steady, overrun: 6s }).contains("SKIPPED news")
}

const filled_hour = short_hour + "; bed-a 25s filler; bed-b 2m filler"

const filled_until_the_news = "started song 70.3, ended song 90.3, started bed-a 90.6, "
  + "ended bed-a 115.6, started bed-b 115.9, faded bed-b 149.21, started news 150, ended news 160"

test "filler takes the time before the news, but none before the first item or after the last" {
  expect timeline(filled_hour) == filled_until_the_news
}

test "fillers take turns from one gap to the next" {
  expect timeline(filled_hour + "; bed-c 20s filler; close 10s at +200s")
    == filled_until_the_news
      + ", started bed-c 160.3, ended bed-c 180.3, started bed-a 180.6, faded bed-a 199.21, "
      + "started close 200, ended close 210"
}

test "filler is started only if it would get 5s on the air" {
  expect timeline(filled_hour.replace("song 20s", "song 72s"))
    .contains("started bed-a 142.6, faded bed-a 149.21, started news 150")
  expect timeline(filled_hour.replace("song 20s", "song 72.11s")).contains("started bed-a 142.71")

  song = each("song 72.111s", "song 73s")
  expect timeline(filled_hour.replace("song 20s", song))
    == timeline(short_hour.replace("song 20s", song))
}

test "filler is started only if even a slow load would be over before its fade" {
  habits = Habits { ..steady, load: 8s }
  expect timeline(filled_hour.replace("song 20s", "song 66.995s"), habits).contains("started bed-a")
  expect not timeline(filled_hour.replace("song 20s", "song 66.996s"), habits).contains("bed-a")
}

test "filler that ends in time isn't faded" {
  expect timeline(filled_hour.replace("2m", "30s")).contains("ended bed-b 145.9, started news 150")
}

test "filler goes before a lead-in, unless there's no time to spare" {
  ident = each("ident 8s leads-in", "ident 8s leads-in shorten-to 3s")
  expect timeline(with_lead_ins(filled_hour, ident))
    .contains("faded bed-b 140.815, started ident 141.51, ended ident 149.51, started news 150")
  expect timeline(with_lead_ins(filled_hour.replace("song 20s", "song 75s"), "ident 8s leads-in"))
    == timeline(with_lead_ins(short_hour.replace("song 20s", "song 75s"), "ident 8s"))
}

test "a filler that's loaded gives way when the song runs over, and keeps its turn" {
  text = filled_hour.replace("song 20s", "song 66s")
  late = Habits { ..steady, overrun: 6s }
  expect timeline(text, late)
    == "started song 76.3, ended song 148.3, started news 150, ended news 166"
  expect timeline(text + "; close 1s at +200s", late).contains("news 166, started bed-a 166.3")
}

test "filler is faded even if it should be about to end" {
  expect timeline(filled_hour.replace("2m", "30s"), Habits { ..steady, overrun: 1s })
    .contains("started bed-b 118.9, faded bed-b 149.21, started news 150")
}

test "filler that ends during its fade doesn't stop the next from playing" {
  expect timeline(filled_hour.replace("2m", "33s") + "; close 1s at +200s").contains(
    "ended bed-b 148.9, refused fade bed-b 149.21, started news 150, ended news 160, started bed-a 160.3"
  )
}

test "no filler plays while the first item waits, even if that's a lead-in" {
  expect timeline("bed 1m filler; ident 8s leads-in; news 10s at +150s")
    .starts_with("started ident 141.51")
  expect timeline("bed 1m filler; old 1m at 23:50; news 10s at 00:01")
    .starts_with("SKIPPED old 0, started bed")
}

test "a filler that won't load or start is reported once, and the others fill the gap" {
  verb = each("load", "start")
  night = timeline(filled_hour + "; close 10s at +400s", refused: "{verb} bed-a")
  expect night.count("REFUSED {verb}") == 1 and night.count("bed-a") == 1
  expect night.contains("REFUSED {verb} bed-a")
  expect night.contains("faded bed-b 149.21, started news 150")
    and night.contains("faded bed-b 399.21, started close 400")
}

test "no filler starts once the player has refused to fade something that's playing" {
  expect timeline(filled_hour, refused: "fade") == timeline(short_hour, refused: "fade")
  expect timeline(filled_hour, refused: "fade").contains("started news 150")
  expect timeline(filled_hour.replace("2m", "33s") + "; close 1s at +200s", refused: "fade bed")
    .ends_with("started news 150, ended news 160, started close 200, ended close 201")
}

test "filler is faded at once for the item after a fixed event that won't load" {
  expect timeline(filled_hour + "; talk 1m", refused: "load news").contains(
    "started bed-b 115.9, REFUSED load news 10s 115.9, faded bed-b 118.3, started talk 118.6"
  )
}

test "filler doesn't put off the skip of a lead-in, which the news's load has to wait for" {
  habits = Habits { ..steady, load: 910ms, overrun: 15s }
  text = with_lead_ins(short_hour.replace("20s", "53.2s"), "pip 200ms leads-in")
  expect timeline(text, habits).contains("SKIPPED pip 153.1, ended song 153.5, started news 154.31")
  expect timeline(text + "; bed 1m filler", habits) == timeline(text, habits)
}

test "with a steady player, filler changes nothing else, even when everything runs over" (
  gaps: List<Gap>,
  beds: Beds,
  player: Player,
  overrun: Amount?,
) {
  habits = Habits { ..player.leisurely_habits(), overrun: 37ms * (overrun else 0) }
  items = gapped_night(gaps, habits)
  expect airings(rehearse(items + beds.items(), habits)) == airings(rehearse(items, habits))
}

test "with a steady player, leading in costs no item its place or its length, and delays no event" (
  gaps: List<Gap>,
  player: Player,
) {
  habits = player.habits()
  items = gapped_night(gaps, habits)
  log = rehearse(items, habits)
  check_rules(items, log)

  tied = airings(log)
  loose = airings(rehearse(items.map(item => Item { ..item, leads_in: false }), habits))
  expect tied.map(airing => airing.item.name) == loose.map(airing => airing.item.name)
  for index, airing in tied {
    expect airing.lasted == loose[index].lasted
    if airing.item.role is :fixed(_) { expect airing.since == loose[index].since }
  }
}

fn longest_dead_air(log: [Entry]) -> Duration {
  var longest = 0s, silent_since: Moment? = none
  for entry in log {
    match entry.event {
      :ended(played) if played.item.role is not :probe => silent_since = entry.time
      :confirmed(sent) if sent.item.role is not :probe => {
        if sent.command is :fade(_) { silent_since = entry.time }
        if sent.command is :start(_) and silent_since is some(since) {
          longest = max(longest, entry.time - since)
        }
      }
      else => {}
    }
  }

  longest
}

test "with the default delays, a schedule with filler has no dead air of 10s" (
  gaps: List<Gap>,
  beds: Beds,
) {
  items = gapped_night(gaps, steady) + beds.items()
  expect longest_dead_air(rehearse(items, steady)) < 10s
}

test "until a fade has been measured, a gap of over 10s can be too short for filler" {
  text = "top 10s at +3s; news 10s at +24s window 1s; bed 1m filler"
  expect longest_dead_air(rehearse(probed(text), steady)) == 10.95s
}

test "filler doesn't cover a run of fixed events that are each lost while they're loaded" {
  pips =
    List.filled_by(24, index => "pip{index} 1s at +{61_000 + 500 * index}ms window 200ms").join(";")
  text = "top 1s at +60s; {pips}; news 1s at +90s; bed 1m filler"
  expect longest_dead_air(rehearse(probed(text), steady)) == 12.801s
}

test "however uneven the player, fillers take turns in spare time, and the other rules hold" (
  gaps: List<Gap>,
  beds: Beds,
  player: Player,
  overrun: Amount?,
) {
  habits = Habits { ..player.habits(), jitter: 100, overrun: 20ms * (overrun else 0) }
  items = gapped_night(gaps, habits)
  fillers = beds.items()
  log = rehearse(items + fillers, habits)

  var waiting = copy items, turn = 0
  for entry in log {
    match entry.event {
      :confirmed(sent) if sent.command is :start(_) and sent.item.role is :filler => {
        expect sent.item == fillers[turn % fillers.size] and not waiting.has(items[3])
        expect waiting[0].leads_in
          or waiting[0].role is :fixed(window) and sent.entered + 5s < window.at
        turn += 1
      }
      :confirmed(sent) if sent.command is :start(_) => {
        expect as_scheduled(sent.item) == waiting.remove(0)
      }
      :dropped(item) | :skipped(item) => {
        waiting.remove(waiting.find(as_scheduled(item)) else panic("it isn't waiting"))
      }
      :confirmed(_) => {}  // A start may be late.
      else => expect not entry.is_fault()
    }
  }

  expect waiting.is_empty()
}

// The player refuses to load an item whenever `is_missing` says so.
fn run_without(items: [Item], habits: Habits, is_missing: fn(Item, Moment) -> Bool) -> List<Entry> {
  run_with_mishaps(items, habits, (line, now) => {
    wanted = items.first_where(item => line.starts_with("load {item.name} "))
    if wanted is some(item) and is_missing(item, now) { :refusal } else { none }
  })
}

test "fixed events that are only ready a minute before their times change nothing that's played" (
  gaps: List<Gap>,
  beds: Beds?,
  player: Player,
  overrun: Amount?,
) {
  habits = Habits { ..player.habits(), overrun: 37ms * (overrun else 0) }
  items = gapped_night(gaps, habits) + (beds?.items() else [])
  log = run_without(
    items,
    habits,
    (item, now) => item.role is :fixed(window) and now < window.at - 1m,
  )
  usual = rehearse(items, habits)
  expect starts(log) == starts(usual) and airings(log) == airings(usual)
  expect log.count(entry => entry.is_fault()) == usual.count(entry => entry.is_fault())
  for item in items {
    expect log.count(
      entry => entry.event is :refused(sent) and sent.command == :load(item.name, item.length)
    ) <= 1
  }
}

test "whichever loads are refused, nothing after a fixed event starts over a minute before its time" (
  gaps: List<Gap>,
  beds: Beds?,
  player: Player,
  missing: u8,
) {
  habits = Habits { ..player.habits(), jitter: 100 }
  items = gapped_night(gaps, habits)
  var loads = 0
  log = run_without(items + (beds?.items() else []), habits, (_, _) => {
    loads += 1
    (missing >> (loads % 8)) % 2 == 1
  })

  for (item, time) in starts(log) {
    before = items[..items.find(as_scheduled(item)) else 0]
    expect before.filter_map(each => each.window()).all(window => time >= window.at - 1m)
  }
}
