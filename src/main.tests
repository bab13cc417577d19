// These tests run the real main on a simulated machine.
import exec { Script }
import sim
import tasks
import server/scenarios { CommandResult, HostProcess, move_clock, run_command, start_command, wait }
import ./line_editor { LineEditor }
import ./nights/lead_ins { short_hour }
import ./nights/logs { entries_of, printed_lines, sum_up }
import ./nights/scripted { answer, probes_before, scripted_player, with_player }
import ./protocol { Reply }
import ./stand_in { StandIn, enter_with }

with scenarios

pub fn with_schedule(text: Str, scene: fn()) {
  scenarios.run(main, autostart: false, files: [("night", text)], scene)
}

test "the stand-in acts on a command only after its Enter and its delay" {
  scenarios.run(main, autostart: false, () => {
    player = start_command("stand-in --load 1s --start 2s --jitter 0")
    player.type_text("load news 5s\nstart news")
    wait(1m)
    expect player.stdout() == "* ready\n* loaded news\n"

    player.type_text("\n")
    wait(1900ms)
    expect player.stdout().ends_with("* loaded news\n")
    wait(200ms)
    expect player.stdout().ends_with("* started news\n")
    wait(5s)
    expect player.stdout().ends_with("* ended news\n")

    player.close_input()
    expect player.wait_for_exit(1s) == 0
  })
}

test "a rehearsal sums up the night, and exits with 1 if it had a fault" {
  with_schedule("bed 1h shorten-to 1m\ntalk 1m\nsong 2h optional 1\nnews 3m at 10:00\n", () => {
    good = run_command("rehearse night --jitter 0")
    expect good.exit_code == 0 and good.stdout.starts_with("Log of 2027-03-01, from 09:00:0")
    expect good.stdout.ends_with(
      "3 started, 1 shortened, 1 dropped, 0 faults. Least punctual fixed start: +0.000s.\n"
    )

    bad = run_command("rehearse night --jitter 0 --overrun 5m")
    expect bad.exit_code == 1
      and bad.stdout.ends_with("2 started, 1 shortened, 1 dropped, 1 fault.\n")
  })
}

test "a schedule that can't be read exits with 2" {
  with_schedule("# Tonight\nnews\n", () => {
    expect run_command("rehearse night")
      == CommandResult { exit_code: 2, stderr: "ontime: night:2: expected a name and a length\n" }
    expect run_command("rehearse day")
      == CommandResult { exit_code: 2, stderr: "ontime: \"day\": no such file or folder\n" }
  })
}

test "a filler or a lead-in that breaks its form is refused with its number" {
  (text, number) = each(
    (short_hour + "\nbed 9s filler", 4),
    (short_hour + "\nbed 1m filler optional 1", 4),
    (short_hour.replace("news", "ident 8s leads-in optional 1\nnews"), 3),
    (short_hour.replace("song", "ident 8s leads-in\nsong"), 2),
    (short_hour + "\nident 8s leads-in\nbed 1m filler", 4),
  )

  with_schedule(text, () => {
    night = run_command("rehearse night")
    expect night.exit_code == 2 and night.stderr.starts_with("ontime: night:{number}: ")
  })
}

test "a schedule of nothing but filler has no items" {
  with_schedule("bed 1m filler\n", () => {
    expect run_command("rehearse night")
      == CommandResult { exit_code: 2, stderr: "ontime: night has no items\n" }
  })
}

test "the station stays on the air when the log's reader leaves" {
  with_player(scripted_player(10s), process => {
    process.close_output()
    expect process.wait_for_exit(30s) == 3
    expect Exec.stdin_of(0).ends_with("start news\r")
  })
}

test "when the clock is set, the news follows it and the measured delays don't" {
  with_player(scripted_player(10s), process => {
    wait(1200ms)  // The talk's start is unanswered.
    move_clock(-1h)
    wait(1h + 12750ms)
    expect Exec.stdin_of(0).ends_with("start news")
    wait(100ms)
    expect Exec.stdin_of(0).ends_with("start news\r")
    expect process.stdout().contains("clock     set by -3600.000s")
  })
}

test "the news follows a clock that's set forward during the wait for it" {
  with_player(scripted_player(2s), process => {
    wait(5s)
    move_clock(7s)
    wait(1950ms)
    expect Exec.stdin_of(0).ends_with("start news")
    wait(100ms)
    expect Exec.stdin_of(0).ends_with("start news\r")
    expect process.wait_for_exit(10s) == 0
  })
}

test "a signal erases the held command, and lets a protected item finish" {
  with_player(scripted_player(10s), process => {
    wait(5s)
    process.signal(each(:int, :term, :hup))
    wait(1s)
    process.signal(:hup)
    expect process.wait_for_exit(5s) is none and Exec.stdin_of(0).ends_with("start news\u{15}")
    expect process.wait_for_exit(2s) == 1
    expect process.stdout().contains("ABANDONED news")
      and process.stdout().contains("ended     talk")
  })
}

test "a second signal stops at once, and reports the cut" {
  with_player(scripted_player(10s), process => {
    wait(5s)
    process.signal(:int)
    wait(1s)
    process.signal(:int)
    expect process.wait_for_exit(1s) == 1 and process.stdout().contains("CUT       talk")
  })
}

test "a SIGTERM that comes with a SIGHUP doesn't cut the item on the air" {
  with_player(scripted_player(10s), process => {
    wait(5s)
    process.signal(:hup)
    process.signal(:term)
    expect process.wait_for_exit(10s) == 1 and process.stdout().contains("ended     talk")
  })
}

test "any two signals that come together are one request, and a later one still stops at once" {
  with_player(scripted_player(10s), process => {
    wait(5s)
    process.signal(each(:int, :term, :hup))
    wait(each(0s, 2ms, 199ms))
    process.signal(each(:int, :term, :hup))
    wait(200ms)
    expect process.exit_code() is none and not process.stdout().contains("CUT")

    process.signal(each(:int, :term))
    expect process.wait_for_exit(1s) == 1 and process.stdout().contains("CUT       talk")
  })
}

const ambient = "ambient 9m shorten-to 2s\n"

// How a player differs from the stand-in.
pub data Quirks {
  // It refuses this command, the first `refusals` times that it gets it.
  refuses: Text = "",
  refusals: Int = 1,
  // It prints this after each refusal, and `prompt` before each reply.
  reason: List<u8> = [],
  prompt: List<u8> = [],
}

fn Quirks.say(self, reply: Reply) {
  end = if reply is :refused { concat([" ", @reason, "\n"]) } else { concat(["\n"]) }
  io.write_stdout(concat([@prompt, reply.line(), end])) catch _ {
    panic("the operator is listening")
  }
}

// A simulated terminal has no line editor, so this stand-in brings its own.
fn steady_stand_in(quirks: Quirks) -> u8 {
  var player = StandIn.new(Habits { jitter: 0 }), editor = LineEditor.new()
  var refusals = quirks.refusals
  quirks.say(:ready)
  loop {
    while player.next_reply(Clock.monotonic()) is some(reply) { quirks.say(reply) }

    limit = player.next_event().map(due => due - Clock.monotonic()) else forever
    match tasks.limit_waits(limit, () => Stdin.read(4096)) {
      :ok(keys) => for key in keys {
        line = editor.press(key) else continue
        is_refused = line == quirks.refuses and refusals > 0
        if is_refused { refusals -= 1 }
        enter_with(if is_refused { :refusal } else { none }, edit player, line, Clock.monotonic())
      }
      :timed_out => {}
      else => return 0
    }
  }
}

// On 2027-03-28, 01:00 GMT becomes 02:00 BST, and on 2027-10-31, 02:00 BST becomes 01:00 GMT.
const london = "GMT0BST,M3.5.0/1,M10.5.0"

fn utc(written: Str) -> Moment { time.parse("{written}Z") else panic("a valid time") }

// A machine that's never late to wake a program, and on which any player is the steady stand-in.
pub data Machine {
  // In UTC. Without one, it's just after 09:00 on 2027-03-01.
  launch: Text? = none,
  zone: Text = london,
  player: Quirks = Quirks {},
}

// The schedule is in the file "night".
fn with_machine(text: [u8], machine: Machine, scene: fn()) {
  scenarios.run(
    main,
    autostart: false,
    settings: ["TZ={machine.zone}"],
    files: [("night", text)],
    other_programs: _ => steady_stand_in(machine.player),
    () => {
      sim.set_max_delay(0ms)

      // The move is rounded down to a millisecond.
      if machine.launch is some(launch) { move_clock(utc(launch) - Clock.now() + 1ms) }
      scene()
    },
  )
}

// Runs a command to its end.
pub fn night_of(
  text: [u8],
  machine: Machine,
  command: Str = "rehearse night --jitter 0",
) -> CommandResult {
  var night = CommandResult {}
  with_machine(text, machine, () => {
    began = Clock.monotonic()
    night = run_command(command)
    expect Clock.monotonic() - began <= 5m
  })

  night
}

pub fn drive_with(player: Quirks, text: Str) -> CommandResult {
  night_of(text, Machine { player }, "drive night --player player")
}

// Begins a live run, whose first item starts at 9.3s.
fn with_stand_in(text: Str, scene: fn(HostProcess)) {
  with_machine(text, Machine {}, () => scene(start_command("run night --jitter 0")))
}

// Returns the exit code of a run that ends after this long, give or take 50 ms.
fn exit_after(process: HostProcess, time: Duration) -> Int? {
  expect process.wait_for_exit(time - 50ms) is none
  process.wait_for_exit(100ms)
}

// What the log says from the signal on.
fn handover(process: HostProcess) -> Text {
  lines = printed_lines(process.stdout())
  signal = lines.find_where(line => line.what == "stopping") else panic("there was no signal")
  sum_up(lines[signal + 1..])
}

test "the first signal fades the item on the air, which counts as shortened and isn't a fault" {
  with_stand_in(ambient, process => {
    wait(15s)
    process.signal(each(:int, :term, :hup))
    expect exit_after(process, 1.5s) == 0
    expect process.stdout().lines().last_items(3).join("\n") == """
      09:00:15.001  stopping  after this item  a second signal cuts it off
      09:00:16.501  faded     ambient          planned 09:00:16.501 (+0.000s), took 1.500s
      1 started, 1 shortened, 0 dropped, 0 faults.
      """
  })
}

test "the song that's loaded when a signal comes is abandoned, and never starts" {
  with_stand_in(ambient + "song 3m", process => {
    wait(15s)
    process.signal(:term)
    expect exit_after(process, 1.5s) == 1
    expect handover(process) == "ABANDONED song, erased start song, faded ambient"
    expect process.stdout().lines().last() == "1 started, 1 shortened, 0 dropped, 1 fault."
  })
}

test "a fade that's held when a signal comes gets its Enter" {
  with_stand_in(ambient + "news 3m at +5m", process => {
    wait(15s)
    process.signal(:term)
    expect exit_after(process, 1.5s) == 1
    expect handover(process) == "ABANDONED news, faded ambient"
    expect Exec.stdin_of(0).ends_with("load news 3m0s\rfade ambient\r")
  })
}

test "a fade that was entered before the signal isn't sent again" {
  with_stand_in(ambient + "news 3m at +20s", process => {
    wait(18.5s)
    process.signal(:term)
    expect exit_after(process, 710ms) == 1
    expect handover(process) == "ABANDONED news, erased start news, faded ambient"
    expect Exec.stdin_of(0).count("fade ambient") == 1
  })
}

test "after a signal, the fade follows the answer to a load" {
  with_stand_in("ambient 9m shorten-to 100ms\nsong 3m", process => {
    wait(9.8s)
    process.signal(:term)
    expect exit_after(process, 1.9s) == 1
    expect handover(process) == "ABANDONED song, loaded song, faded ambient"
    expect process.stdout().contains("09:00:10.201  loaded    song")
  })
}

test "a second signal cuts an item that's being faded" {
  with_stand_in(ambient, process => {
    wait(15s)
    process.signal(:term)
    wait(700ms)
    process.signal(:term)
    expect process.wait_for_exit(50ms) == 1
    expect handover(process) == "LOST the player, CUT ambient, NO REPLY fade ambient"
    expect process.stdout().contains("the player       it has ended, hung or been stopped\n")
  })
}

test "if the fade after a signal is refused, that's logged once and the item plays to its end" {
  var steps = probes_before("ambient", 20s) + answer("start ambient", 1s, "started ambient")
  steps += answer("fade ambient", 1s, "refused")
  steps.extend([:sleep(14s), :stdout("* ended ambient\r\n"), :read_to_end])
  with_schedule("ambient 20s shorten-to 2s", () => {
    Exec.register("player", Script { steps })
    process = start_command("drive night --player player")
    wait(16s)  // The ambient has been on the air since 11 s.
    process.signal(:term)
    expect exit_after(process, 15s) == 0
    expect handover(process) == "refused fade ambient, ended ambient"
    expect Exec.stdin_of(0).ends_with("start ambient\rfade ambient\r")
  })
}

test "a signal keeps the schedule's terms, and a filler's fade doesn't count as shortened" {
  (text, lasts, lines, summary) = each(
    ("talk 20s", 14.3s, "ended talk", "1 started, 0 shortened"),
    ("bed 9m shorten-to 1m", 55.8s, "holding fade bed, faded bed", "1 started, 1 shortened"),
    (
      "a 1s\nnews 1m at +5m\nbed 9m filler",
      1.5s,
      "ABANDONED news, faded bed",
      "1 started, 0 shortened",
    ),
  )

  with_stand_in(text, process => {
    wait(15s)
    process.signal(:term)
    expect exit_after(process, lasts) == if text.contains("news") { 1 } else { 0 }
    expect handover(process) == lines and process.stdout().contains("\n{summary}")
  })
}

test "a signal with nothing on the air ends the run at once" {
  with_stand_in("a 1s\nnews 1m at +5m", process => {
    wait(15s)
    process.signal(:term)
    expect process.wait_for_exit(50ms) == 1
    expect handover(process) == "ABANDONED news, erased start news"
  })
}

pub const overnight: [u8] = embed "../examples/overnight.txt"

const before_the_change = Machine { launch: "2027-03-27T22:55:00" }

test "the overnight example plays on the night that the clocks go forward" {
  night = night_of(overnight, before_the_change)
  expect night.exit_code == 0 and night.stdout.starts_with("Log of 2027-03-27, from 22:55:00 GMT")
  expect night.stdout.contains("02:00:00.000  started   news")
  expect night.stdout.contains("\n13 started, 2 shortened, 0 dropped, 0 faults.")
  expect night == night_of(overnight.replace("at 01:00", "at 02:00"), before_the_change)
}

test "an hour that the clocks leave no time for is reported, and the rest plays" {
  text = """
    news0 3m at 00:00
    show0 56m
    news1 3m at {each("01:00", "01:30")}
    show1 50m
    song  4m optional 1
    news2 3m at 02:00
    show2 56m
    """
  night = night_of(text, before_the_change)
  expect night.exit_code == 1
  for line in [
    "SKIPPED   news1",
    "SKIPPED   show1",
    "dropped   song",
    "ended     show0",
    "02:00:00.000  started   news2",
    "\n4 started, 0 shortened, 1 dropped, 2 faults.",
  ] {
    expect night.stdout.contains(line)
  }
}

test "a live run reports a lost hour too, with its optional items in their stated order" {
  text = "lost 1s at 01:00\nb 1s optional 2\na 1s optional 1\nnews 1s at 02:00"
  night = night_of(text, Machine { launch: "2027-03-28T00:59:40" }, "run night")
  expect night.exit_code == 1
    and night.stdout.contains("\n1 started, 0 shortened, 2 dropped, 1 fault.")
  expect sum_up(printed_lines(night.stdout)[..3]) == "SKIPPED lost, dropped a, dropped b"
}

const ten_at_night = "2027-03-27T22:00:00"

// A night that's launched then. The clocks go forward `change` hours later.
data ShortNight { change: Hours, is_half_hour: Bool, first: Slot, others: List<Slot> }
type Hours = Int where 1 <= it <= 3

// A fixed event, which on any other night is this many quarters of an hour after launch.
data Slot { quarters: Quarters, counts_from_launch: Bool }
type Quarters = Int where 1 <= it <= 20

fn Slot.written(self) -> Text {
  minutes = 15 * @quarters
  if @counts_from_launch { return "+{minutes}m" }
  "{((22 + minutes / 60) % 24).zero_pad(2)}:{(minutes % 60).zero_pad(2)}"
}

fn Slot.lines(self, at: Str) -> Text {
  "news{@quarters} 1m at {at}\ntalk{@quarters} 1m\nsong{@quarters} 1m optional 1\n"
}

fn ShortNight.slots(self) -> List<Slot> {
  var slots = ([@first] + @others).sorted_by(slot => slot.quarters)
  slots.dedup_by(slot => slot.quarters)
  slots
}

// How many minutes after launch the event is due tonight.
fn ShortNight.due(self, slot: Slot) -> Int {
  jump = if @is_half_hour { 30 } else { 60 }
  usual = 15 * slot.quarters
  if slot.counts_from_launch or usual < 60 * @change + jump { usual } else { usual - jump }
}

fn ShortNight.rehearse(self, text: Str) -> CommandResult {
  summer = if @is_half_hour { "-0:30" } else { "-1" }
  night_of(text, Machine {
    launch: ten_at_night,
    zone: "STD0DST{summer},M3.5.0/{@change - 2},M10.5.0",
  })
}

test "whenever the clocks go forward, what's lost is reported and the rest plays as without it" (
  short: ShortNight,
) {
  slots = short.slots()
  var text = "", rest = "", reports = List<Text>()
  for index, slot in slots {
    text.add(slot.lines(slot.written()))
    if slots[index + 1..].all(later => short.due(slot) < short.due(later)) {
      exact = time.format(utc(ten_at_night) + 1m * short.due(slot))
      rest.add(slot.lines(if slot.counts_from_launch { slot.written() } else { exact }))
    } else {
      for fate in ["SKIPPED news", "SKIPPED talk", "dropped song"] {
        reports.push("{fate}{slot.quarters}")
      }
    }
  }

  night = short.rehearse(text)
  expect night.exit_code == if reports.is_empty() { 0 } else { 1 }

  expect sum_up(printed_lines(night.stdout)[..reports.size]) == reports.join(", ")
  expect entries_of(night.stdout)[reports.size..] == entries_of(short.rehearse(rest).stdout)
}

test "times that are out of order are refused, though the clocks go forward" (
  short: ShortNight,
  one: u8,
  other: u8,
) {
  var slots = short.slots()
  slots.swap(Int(one) % slots.size, Int(other) % slots.size)
  night = short.rehearse(slots.map(slot => slot.lines(slot.written())).join(""))
  var is_in_order = true
  for index, slot in slots {
    if not slots[..index].all(earlier => short.is_in_order(earlier, slot)) { is_in_order = false }
  }

  expect (night.exit_code == 2) == not is_in_order
}

// The change can also bring a time of day ahead of one that counts from launch.
fn ShortNight.is_in_order(self, first: Slot, second: Slot) -> Bool {
  first.quarters < second.quarters or (second.counts_from_launch and @due(first) <= @due(second))
}
