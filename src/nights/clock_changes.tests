// The machine's clock is set during a run, or the clocks change for the summer or the winter.
import time
import server/scenarios { CommandResult, move_clock, wait }
import ../main { Machine, night_of, overnight, utc }
import ./logs { entries_of, printed_lines, sum_up }
import ./scripted { scripted_player, with_player }

with scenarios

test "when the clock is set, the news follows it and the measured delays don't" {
  with_player(scripted_player(10s), process => {
    wait(1200ms)  // The talk's start is unanswered.
    move_clock(-1h)
    wait(1h + 12750ms)
    expect Exec.stdin_of(0).ends_with("start news")
    wait(100ms)
    expect Exec.stdin_of(0).ends_with("start news\r")
    expect process.stdout().contains("clock     set by -3600.000s")
  })
}

test "the news follows a clock that's set forward during the wait for it" {
  with_player(scripted_player(2s), process => {
    wait(5s)
    move_clock(7s)
    wait(1950ms)
    expect Exec.stdin_of(0).ends_with("start news")
    wait(100ms)
    expect Exec.stdin_of(0).ends_with("start news\r")
    expect process.wait_for_exit(10s) == 0
  })
}

const before_the_change = Machine { launch: "2027-03-27T22:55:00" }

test "the overnight example plays on the night that the clocks go forward" {
  night = night_of(overnight, before_the_change)
  expect night.exit_code == 0 and night.stdout.starts_with("Log of 2027-03-27, from 22:55:00 GMT")
  expect night.stdout.contains("02:00:00.000  started   news")
  expect night.stdout.contains("\n13 started, 2 shortened, 0 dropped, 0 faults.")
  expect night == night_of(overnight.replace("at 01:00", "at 02:00"), before_the_change)
}

test "an hour that the clocks leave no time for is reported, and the rest plays" {
  text = """
    news0 3m at 00:00
    show0 56m
    news1 3m at {each("01:00", "01:30")}
    show1 50m
    song  4m optional 1
    news2 3m at 02:00
    show2 56m
    """
  night = night_of(text, before_the_change)
  expect night.exit_code == 1
  for line in [
    "SKIPPED   news1",
    "SKIPPED   show1",
    "dropped   song",
    "ended     show0",
    "02:00:00.000  started   news2",
    "\n4 started, 0 shortened, 1 dropped, 2 faults.",
  ] {
    expect night.stdout.contains(line)
  }
}

test "a lead-in to an event that's lost to the clocks leads in to the next" {
  text = "news0 3m at 00:00\nident 8s leads-in\nnews1 3m at 01:00\nnews2 3m at 02:00"
  night = night_of(text, before_the_change)
  expect night.stdout.count("SKIPPED") == 1 and night.stdout.contains("SKIPPED   news1")
  expect night.stdout.contains("00:59:51.510  started   ident")
    and night.stdout.contains("02:00:00.000  started   news2")
  expect night.exit_code == 1
    and night.stdout.contains("\n3 started, 0 shortened, 0 dropped, 1 fault.")
}

test "a live run reports a lost hour too, with its optional items in their stated order" {
  text = "lost 1s at 01:00\nb 1s optional 2\na 1s optional 1\nnews 1s at 02:00"
  night = night_of(text, Machine { launch: "2027-03-28T00:59:40" }, "run night")
  expect night.exit_code == 1
    and night.stdout.contains("\n1 started, 0 shortened, 2 dropped, 1 fault.")
  expect sum_up(printed_lines(night.stdout)[..3]) == "SKIPPED lost, dropped a, dropped b"
}

const ten_at_night = "2027-03-27T22:00:00"

// A night that's launched then. The clocks go forward `change` hours later.
data ShortNight { change: Hours, is_half_hour: Bool, first: Slot, others: List<Slot> }
type Hours = Int where 1 <= it <= 3

// A fixed event, which on any other night is this many quarters of an hour after launch.
data Slot { quarters: Quarters, counts_from_launch: Bool }
type Quarters = Int where 1 <= it <= 20

fn Slot.written(self) -> Text {
  minutes = 15 * @quarters
  if @counts_from_launch { return "+{minutes}m" }
  "{((22 + minutes / 60) % 24).zero_pad(2)}:{(minutes % 60).zero_pad(2)}"
}

fn Slot.lines(self, at: Str) -> Text {
  "news{@quarters} 1m at {at}\ntalk{@quarters} 1m\nsong{@quarters} 1m optional 1\n"
}

fn ShortNight.slots(self) -> List<Slot> {
  var slots = ([@first] + @others).sorted_by(slot => slot.quarters)
  slots.dedup_by(slot => slot.quarters)
  slots
}

// How many minutes after launch the event is due tonight.
fn ShortNight.due(self, slot: Slot) -> Int {
  jump = if @is_half_hour { 30 } else { 60 }
  usual = 15 * slot.quarters
  if slot.counts_from_launch or usual < 60 * @change + jump { usual } else { usual - jump }
}

fn ShortNight.rehearse(self, text: Str) -> CommandResult {
  summer = if @is_half_hour { "-0:30" } else { "-1" }
  night_of(text, Machine {
    launch: ten_at_night,
    zone: "STD0DST{summer},M3.5.0/{@change - 2},M10.5.0",
  })
}

test "whenever the clocks go forward, what's lost is reported and the rest plays as without it" (
  short: ShortNight,
) {
  slots = short.slots()
  var text = "", rest = "", reports = List<Text>()
  for index, slot in slots {
    text.add(slot.lines(slot.written()))
    if slots[index + 1..].all(later => short.due(slot) < short.due(later)) {
      exact = time.format(utc(ten_at_night) + 1m * short.due(slot))
      rest.add(slot.lines(if slot.counts_from_launch { slot.written() } else { exact }))
    } else {
      for fate in ["SKIPPED news", "SKIPPED talk", "dropped song"] {
        reports.push("{fate}{slot.quarters}")
      }
    }
  }

  night = short.rehearse(text)
  expect night.exit_code == if reports.is_empty() { 0 } else { 1 }

  expect sum_up(printed_lines(night.stdout)[..reports.size]) == reports.join(", ")
  expect entries_of(night.stdout)[reports.size..] == entries_of(short.rehearse(rest).stdout)
}

test "times that are out of order are refused, though the clocks go forward" (
  short: ShortNight,
  one: u8,
  other: u8,
) {
  var slots = short.slots()
  slots.swap(Int(one) % slots.size, Int(other) % slots.size)
  night = short.rehearse(slots.map(slot => slot.lines(slot.written())).join(""))
  var is_in_order = true
  for index, slot in slots {
    if not slots[..index].all(earlier => short.is_in_order(earlier, slot)) { is_in_order = false }
  }

  expect (night.exit_code == 2) == not is_in_order
}

// The change can also bring a time of day ahead of one that counts from launch.
fn ShortNight.is_in_order(self, first: Slot, second: Slot) -> Bool {
  first.quarters < second.quarters or (second.counts_from_launch and @due(first) <= @due(second))
}

test "a time that's written twice plays twice, an hour apart, when the clocks go back" {
  text = "a 3m at 00:00\nb 3m at 01:00\nc 3m at 01:00\nd 3m at 02:00"
  night = night_of(text, Machine { launch: "2027-10-30T21:55:00" })
  expect night.exit_code == 0 and night.stdout.starts_with("Log of 2027-10-30, from 22:55:00 BST")
  expect night.stdout.contains("01:00:00.000  started   b")
    and night.stdout.contains("01:00:00.000  started   c")
  expect night.stdout.contains("dead air  before c         3420.000s")
  expect night.stdout.lines().last()
    == "4 started, 0 shortened, 0 dropped, 0 faults. Least punctual fixed start: +0.000s."
      + " Dead air: 10260.000s."
}
