// Runs the operator against a player's terminal, in real time.
import io
import queue
import system
import tasks
import zone { Zone }
import ./journal { Entry, Tally }
import ./operator { Operator }
import ./player_terminal { PlayerTerminal }
import ./station_clock { StationClock }

// Linux may stretch a wait by a thousandth, and the clock may be set during one, so a long one is
// taken in pieces.
const longest_wait = 500ms

pub data LogLost { cause: io.Error }

// Prints the log from a task of its own, so that a reader who stalls or leaves can't hold up a key.
pub fn run(edit operating: Operator, edit player: PlayerTerminal, local: Zone) -> Tally {
  (_, (tally, lost)) = queue.Queue<Entry>.new(system.no_limit).with_handle(
    entries => tasks.all(
      () => {
        operate(edit operating, edit player, entry => { _ = queue.put(entries, entry) })
        queue.close(entries)
      },
      () => print_log(() => queue.pop(entries), local),
    )
  )

  if lost is some(cause) { fail LogLost { cause } }
  tally
}

fn operate(edit operating: Operator, edit player: PlayerTerminal, record: fn(take Entry)) {
  var clock = StationClock.new()
  loop {
    jumped = clock.follow_jump()
    time = clock.now()
    if jumped is some(jump) { record(Entry { time, event: operating.follow_clock(jump) }) }
    while player.next_reply() is some(reply) {
      if operating.hear(reply, time) is some(event) { record(Entry { time, event }) }
    }

    step = operating.step(time)
    var is_alive = player.press(step.keys)
    for event in step.events { record(Entry { time, event }) }

    match step.next {
      :at_once => {}
      :wait(until) => {
        wait = until.map(end => min(end - clock.now(), longest_wait)) else longest_wait
        is_alive = is_alive and player.listen(wait)
      }
      :finished => return player.hang_up()
    }

    if not is_alive {
      for event in operating.lose_player() { record(Entry { time: clock.now(), event }) }
    }
  }
}

fn print_log(next: fn() -> tasks.Next<Entry>, local: Zone) -> (Tally, io.Error?) {
  var tally = Tally.new(), lost: io.Error? = none
  print_line(journal.heading(Clock.now(), local), edit lost)
  while next() is :ok(entry) {
    tally.add(entry)
    print_line(entry.line(local), edit lost)
  }

  print_line(tally.line(), edit lost)
  (tally, lost)
}

fn print_line(line: Str, edit lost: io.Error?) {
  io.write_stdout("{line}\n") catch e { lost = e }
}
