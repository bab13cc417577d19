// Runs the real main on a simulated machine. The tests here are of the command line, and those in
// nights/ use the same helpers.
import sim
import tasks
import server/scenarios { CommandResult, move_clock, run_command, start_command, wait }
import ./line_editor { LineEditor }
import ./nights/scripted { scripted_player, with_player }
import ./protocol { Reply }
import ./stand_in { StandIn, enter_with }

with scenarios

pub const overnight: [u8] = embed "../examples/overnight.txt"

pub fn with_schedule(text: Str, scene: fn()) {
  scenarios.run(main, autostart: false, files: [("night", text)], scene)
}

// How a player differs from the stand-in.
pub data Quirks {
  // It refuses this command, the first `refusals` times that it gets it.
  refuses: Text = "",
  refusals: Int = 1,
  // It prints this after each refusal, and `prompt` before each reply.
  reason: List<u8> = [],
  prompt: List<u8> = [],
}

fn Quirks.say(self, reply: Reply) {
  end = if reply is :refused { concat([" ", @reason, "\n"]) } else { concat(["\n"]) }
  io.write_stdout(concat([@prompt, reply.line(), end])) catch _ {
    panic("the operator is listening")
  }
}

// A simulated terminal has no line editor, so this stand-in brings its own.
fn steady_stand_in(quirks: Quirks) -> u8 {
  var player = StandIn.new(Habits { jitter: 0 }), editor = LineEditor.new()
  var refusals = quirks.refusals
  quirks.say(:ready)
  loop {
    while player.next_reply(Clock.monotonic()) is some(reply) { quirks.say(reply) }

    limit = player.next_event().map(due => due - Clock.monotonic()) else forever
    match tasks.limit_waits(limit, () => Stdin.read(4096)) {
      :ok(keys) => for key in keys {
        line = editor.press(key) else continue
        is_refused = line == quirks.refuses and refusals > 0
        if is_refused { refusals -= 1 }
        enter_with(if is_refused { :refusal } else { none }, edit player, line, Clock.monotonic())
      }
      :timed_out => {}
      else => return 0
    }
  }
}

// On 2027-03-28, 01:00 GMT becomes 02:00 BST, and on 2027-10-31, 02:00 BST becomes 01:00 GMT.
const london = "GMT0BST,M3.5.0/1,M10.5.0"

pub fn utc(written: Str) -> Moment { time.parse("{written}Z") else panic("a valid time") }

// A machine that's never late to wake a program, and on which any player is the steady stand-in.
pub data Machine {
  // In UTC. Without one, it's just after 09:00 on 2027-03-01.
  launch: Text? = none,
  zone: Text = london,
  player: Quirks = Quirks {},
}

// The schedule is in the file "night".
pub fn with_machine(text: [u8], machine: Machine, scene: fn()) {
  scenarios.run(
    main,
    autostart: false,
    settings: ["TZ={machine.zone}"],
    files: [("night", text)],
    other_programs: _ => steady_stand_in(machine.player),
    () => {
      sim.set_max_delay(0ms)

      // The move is rounded down to a millisecond.
      if machine.launch is some(launch) { move_clock(utc(launch) - Clock.now() + 1ms) }
      scene()
    },
  )
}

// Runs a command to its end.
pub fn night_of(
  text: [u8],
  machine: Machine = Machine {},
  command: Str = "rehearse night --jitter 0",
) -> CommandResult {
  var night = CommandResult {}
  with_machine(text, machine, () => {
    began = Clock.monotonic()
    night = run_command(command)
    expect Clock.monotonic() - began <= 5m
  })

  night
}

pub fn drive_with(player: Quirks, text: Str) -> CommandResult {
  night_of(text, Machine { player }, "drive night --player player")
}

test "the stand-in acts on a command only after its Enter and its delay" {
  scenarios.run(main, autostart: false, () => {
    player = start_command("stand-in --load 1s --start 2s --jitter 0")
    player.type_text("load news 5s\nstart news")
    wait(1m)
    expect player.stdout() == "* ready\n* loaded news\n"

    player.type_text("\n")
    wait(1900ms)
    expect player.stdout().ends_with("* loaded news\n")
    wait(200ms)
    expect player.stdout().ends_with("* started news\n")
    wait(5s)
    expect player.stdout().ends_with("* ended news\n")

    player.close_input()
    expect player.wait_for_exit(1s) == 0
  })
}

const readme: [u8] = embed "../README.md"
const half_minute: [u8] = embed "../examples/half-minute.txt"

test "README.md's example runs as it's shown" {
  night = night_of(half_minute, Machine { launch: "2027-01-08T23:00:00" })
  schedule_lines = half_minute.utf8_lossy().lines()[1..].join("\n    ")
  expect readme.contains("\n\n    {schedule_lines}\n\n")
  expect readme.contains("\n\n    {night.stdout.lines().last_items(13).join("\n    ")}\n\n")
}

test "a rehearsal sums up the night, and exits with 1 if it had a fault" {
  with_schedule("bed 1h shorten-to 1m\ntalk 1m\nsong 2h optional 1\nnews 3m at 10:00\n", () => {
    good = run_command("rehearse night --jitter 0")
    expect good.exit_code == 0 and good.stdout.starts_with("Log of 2027-03-01, from 09:00:0")
    expect good.stdout.ends_with(
      "3 started, 1 shortened, 1 dropped, 0 faults. Least punctual fixed start: +0.000s.\n"
    )

    bad = run_command("rehearse night --jitter 0 --overrun 5m")
    expect bad.exit_code == 1
      and bad.stdout.ends_with("2 started, 1 shortened, 1 dropped, 1 fault.\n")
  })
}

test "a schedule that can't be read exits with 2" {
  with_schedule("# Tonight\nnews\n", () => {
    expect run_command("rehearse night")
      == CommandResult { exit_code: 2, stderr: "ontime: night:2: expected a name and a length\n" }
    expect run_command("rehearse day")
      == CommandResult { exit_code: 2, stderr: "ontime: \"day\": no such file or folder\n" }
  })
}

test "the station stays on the air when the log's reader leaves" {
  with_player(scripted_player(10s), process => {
    process.close_output()
    expect process.wait_for_exit(30s) == 3
    expect Exec.stdin_of(0).ends_with("start news\r")
  })
}
