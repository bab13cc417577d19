import cli
import exec
import io
import system
import time
import zone { Zone }
import ./journal { Entry, Tally }
import ./live
import ./operator { Operator }
import ./player_terminal { PlayerTerminal }
import ./probes
import ./rehearsal
import ./schedule { Schedule }
import ./stand_in { Habits }
import ./stand_in_console

// Operates a radio station's console player against the clock.
type Ontime =
  | run(schedule: cli.File, Habits)       // operate the silent stand-in through a pseudo-terminal
  | drive(schedule: cli.File, Drive)      // operate another player in the same way
  | rehearse(schedule: cli.File, Habits)  // print the log that a run would give, without waiting
  | stand_in(Habits)                      // be the silent player, on this terminal

data Drive {
  player: cli.Setting,  // a program that takes the stand-in's commands
}

Ontime is cli.Cli
Drive is cli.Cli { player as "--player PROGRAM" }

type Failure = cannot_begin(Text) | broke_off(Text)

// The log begins with `opening`.
data Night { launch: Moment, local: Zone, operating: Operator, opening: List<Entry> }

fn prepare(file: cli.File) -> Night {
  launch = Clock.now()
  local = zone.local(system.time_zone()) catch e { fail Failure.cannot_begin("{e}") }
  text = io.read_text(file.path()) catch e { fail Failure.cannot_begin("{e}") }
  Schedule { items, lost } = schedule.parse(text, launch, local) catch e {
    fail Failure.cannot_begin("{file.text()}:{e.number}: {e.problem}")
  }

  if items.all(item => item.role is :filler) {
    fail Failure.cannot_begin("{file.text()} has no items")
  }

  Night {
    launch,
    local,
    operating: Operator.new(probes.with_probes(items, launch)),
    opening: lost.map(item => Entry { time: launch, event: :lost_to_clocks(item) }),
  }
}

fn stand_in_command(habits: Habits) -> Command {
  load = exec.any_argument(time.format_duration(habits.load))
  start = exec.any_argument(time.format_duration(habits.start))
  fade = exec.any_argument(time.format_duration(habits.fade))
  overrun = exec.any_argument(time.format_duration(habits.overrun))
  """
    /proc/self/exe stand-in --load {load} --start {start} --fade {fade} --overrun {overrun}
    --jitter {habits.jitter} --seed {habits.seed}
    """
}

fn run(take night: Night, command: Command) -> Tally {
  player = PlayerTerminal.start(command) catch e {
    fail Failure.cannot_begin("can't operate the player: {e.reason}")
  }

  live.run(take night.operating, player, night.opening, night.local) catch e {
    fail lost_log(e.cause)
  }
}

fn rehearse(take night: Night, habits: Habits) -> Tally {
  var tally = Tally.new(), log = "{journal.heading(night.launch, night.local)}\n"
  for entry in night.opening + rehearsal.run(take night.operating, habits, night.launch) {
    log.add(tally.record(entry, night.local))
  }

  io.write_stdout("{log}{tally.line()}\n") catch e { fail lost_log(e) }
  tally
}

fn lost_log(cause: io.Error) -> Failure { :broke_off("the log is incomplete: {cause}") }

// Returns the number of faults.
fn carry_out(command: Ontime) -> Int {
  match command {
    :run(file, habits) => run(prepare(file), stand_in_command(habits)).faults
    :drive(file, options) => run(prepare(file), "{options.player.setting()}").faults
    :rehearse(file, habits) => rehearse(prepare(file), habits).faults
    :stand_in(habits) => {
      stand_in_console.run(habits) catch _ { fail Failure.broke_off("the console was lost") }
      0
    }
  }
}

fn main() -> u8 {
  command = cli.read<Ontime>("ontime") catch e { return cli.report(e) }
  faults = carry_out(command) catch failure {
    return match failure {
      :cannot_begin(message) => io.report(2, "ontime: {system.unquoted_line(message)}")
      :broke_off(message) => io.report(3, "ontime: {system.unquoted_line(message)}")
    }
  }

  if faults == 0 { 0 } else { 1 }
}
