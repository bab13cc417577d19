// A fixed event that the player won't load at first keeps its place until a minute before its time.
import server/scenarios { CommandResult }
import ../journal { Entry }
import ../main { Quirks, drive_with }
import ../rehearsal { rehearse, run_with_mishaps }
import ../schedule { Item }
import ../stand_in { Habits }
import ./checks { airings, as_scheduled, starts }
import ./drawn { Amount, Beds, Gap, Player, gapped_night }
import ./logs { printed_lines, sum_up }

with scenarios

// The answers to the player's commands, after the probes.
fn answers(night: CommandResult) -> Text {
  omitted: List<Text> = ["holding", "erased", "ended", "dead air", "(silence)"]
  sum_up(printed_lines(night.stdout), omitted, with_times: true)
}

test "a bulletin that isn't ready keeps its place, and is loaded again a minute before its time" {
  night =
    drive_with(Quirks { refuses: "load news 3s" }, "bed 9m shorten-to 2s\nnews 3s at +90s\nshow 3s")
  expect answers(night)
    == "loaded bed 09:00:09.001, started bed 09:00:09.301, refused load news 3s 09:00:09.301, "
      + "loaded news 09:00:30.901, faded bed 09:01:29.211, started news 09:01:30.001, "
      + "loaded show 09:01:30.901, started show 09:01:33.301"
  expect night.exit_code == 0
    and night.stdout.contains("\n3 started, 1 shortened, 0 dropped, 0 faults.")
}

test "a bulletin that's refused again a minute before its time is lost, and the show follows" {
  night = drive_with(Quirks { refuses: "load news 3s", refusals: 99 }, "news 3s at +90s\nshow 3s")
  expect answers(night)
    == "refused load news 3s 09:00:08.101, REFUSED load news 3s 09:00:30.001, "
      + "loaded show 09:00:30.901, started show 09:00:31.201"
  expect night.exit_code == 1
    and night.stdout.contains("\n1 started, 0 shortened, 0 dropped, 1 fault.")
}

test "a bulletin whose first load waits for a lead-in gets no second try" {
  text = "top 2s\nident 4s leads-in\nnews 3s at +90s\nshow 3s\nhum 5m filler"
  night = drive_with(Quirks { refuses: "load news 3s" }, text)
  expect answers(night).ends_with(
    "started ident 09:01:25.511, REFUSED load news 3s 09:01:25.511, "
      + "loaded show 09:01:26.411, started show 09:01:29.811"
  )
  expect night.exit_code == 1
    and night.stdout.contains("\n3 started, 0 shortened, 0 dropped, 1 fault.")
  expect night.stdout.count("news") == 1
}

// The player refuses to load an item whenever `is_missing` says so.
fn run_without(items: [Item], habits: Habits, is_missing: fn(Item, Moment) -> Bool) -> List<Entry> {
  run_with_mishaps(items, habits, (line, now) => {
    wanted = items.first_where(item => line.starts_with("load {item.name} "))
    if wanted is some(item) and is_missing(item, now) { :refusal } else { none }
  })
}

test "fixed events that are only ready a minute before their times change nothing that's played" (
  gaps: List<Gap>,
  beds: Beds?,
  player: Player,
  overrun: Amount?,
) {
  habits = Habits { ..player.habits(), overrun: 37ms * (overrun else 0) }
  items = gapped_night(gaps, habits) + (beds?.items() else [])
  log = run_without(
    items,
    habits,
    (item, now) => item.role is :fixed(window) and now < window.at - 1m,
  )
  usual = rehearse(items, habits)
  expect starts(log) == starts(usual) and airings(log) == airings(usual)
  expect log.count(entry => entry.is_fault()) == usual.count(entry => entry.is_fault())
  for item in items {
    expect log.count(
      entry => entry.event is :refused(sent) and sent.command == :load(item.name, item.length)
    ) <= 1
  }
}

test "whichever loads are refused, nothing after a fixed event starts over a minute before its time" (
  gaps: List<Gap>,
  beds: Beds?,
  player: Player,
  missing: u8,
) {
  habits = Habits { ..player.habits(), jitter: 100 }
  items = gapped_night(gaps, habits)
  var loads = 0
  log = run_without(items + (beds?.items() else []), habits, (_, _) => {
    loads += 1
    (missing >> (loads % 8)) % 2 == 1
  })

  for (item, time) in starts(log) {
    before = items[..items.find(as_scheduled(item)) else 0]
    expect before.filter_map(each => each.window()).all(window => time >= window.at - 1m)
  }
}
