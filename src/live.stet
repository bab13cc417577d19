// Runs the operator against a player's terminal, in real time.
import io
import queue
import sockets { SignalQueue }
import system
import tasks
import zone { Zone }
import ./journal { Entry, Event, Tally }
import ./operator { Operator }
import ./player_terminal { PlayerTerminal }
import ./station_clock { StationClock }

// Linux may stretch a wait by a thousandth, and the clock may be set during one, so a long one is
// taken in pieces.
const longest_wait = 500ms

// One request to stop may arrive as several signals, though a person can't send them this quickly.
const same_request = 200ms

// How long the log's reader gets to catch up, once the program has been told to stop at once.
const log_grace = 1s

pub data LogLost { cause: io.Error }

type Shift {
  operating: Operator,
  player: PlayerTerminal,
  clock: StationClock,
  first_signal: MonotonicTime? = none,
  is_cut_off: Bool = false,
}

// Prints the log from a task of its own, so that a reader who stalls or leaves can't hold up a key.
pub fn run(
  take operating: Operator,
  take player: PlayerTerminal,
  opening: [Entry],
  local: Zone,
) -> Tally {
  var shift = Shift { operating, player, clock: StationClock.new() }
  (_, (tally, lost)) = sockets.receive_signals([:int, :term, :hup], signals => {
    queue.Queue<Entry>.new(system.no_limit).with_handle(
      entries => tasks.race(
        () => {
          for entry in opening { _ = queue.put(entries, entry) }
          shift.work(signals, entry => { _ = queue.put(entries, entry) })
          queue.close(entries)
          shift.wait_for_log(signals)
        },
        () => print_log(() => queue.pop(entries), local),
      )
    )
  })

  if lost is some(cause) { fail LogLost { cause } }
  tally
}

fn Shift.work(edit self, signals: SignalQueue, record: fn(take Entry)) {
  // However the player is lost, the shift goes on until the operator has accounted for every item.
  claim any Operator.step(_, _) returned step { step.next is :finished }

  loop {
    // A signal that came outside a wait, or just as one ended, still has to forestall this step.
    if @first_signal is none and signals.next(wait: 0s) is not none {
      for event in @wind_down() { record(Entry { time: @clock.now(), event }) }
    }

    jumped = @clock.follow_jump()
    time = @clock.now()
    if jumped is some(jump) { record(Entry { time, event: @operating.follow_clock(jump) }) }
    while @player.next_reply() is some(reply) {
      if @operating.hear(reply, time) is some(event) { record(Entry { time, event }) }
    }

    step = @operating.step(time)
    was_typed = @player.press(step.keys)
    for event in step.events { record(Entry { time, event }) }

    upsets = match step.next {
      :finished => return @player.hang_up()
      _ if not was_typed => @operating.lose_player()
      :at_once => continue
      :wait(until) => @wait(until, signals)
    }

    for event in upsets { record(Entry { time: @clock.now(), event }) }
  }
}

// Waits for the time, the player or a signal.
fn Shift.wait(edit self, until: Moment?, signals: SignalQueue) -> List<Event> {
  limit = until.map(end => min(end - @clock.now(), longest_wait)) else longest_wait
  (is_alive, signal) = tasks.race(() => @player.listen(limit), () => signals.next())
  if not is_alive { return @operating.lose_player() }
  if signal is none { return [] }

  first = @first_signal else return @wind_down()

  // A closed terminal may send its signal twice, and nobody meant that to cut an item off.
  if signal is some(:hup) or Clock.monotonic() - first < same_request { return [] }
  @is_cut_off = true
  @operating.lose_player()
}

// Answers the first signal.
fn Shift.wind_down(edit self) -> List<Event> {
  @first_signal = Clock.monotonic()
  [Event.stopping] + @operating.wind_down()
}

// Returning gives up on the rest of the log. These waits are canceled once it has all been printed.
fn Shift.wait_for_log(self, signals: SignalQueue) {
  if not @is_cut_off { _ = signals.next() }
  _ = tasks.sleep(log_grace)
}

fn print_log(next: fn() -> tasks.Next<Entry>, local: Zone) -> (Tally, io.Error?) {
  var tally = Tally.new(), lost: io.Error? = none
  print("{journal.heading(Clock.now(), local)}\n", edit lost)
  while next() is :ok(entry) { print(tally.record(entry, local), edit lost) }
  print("{tally.line()}\n", edit lost)
  (tally, lost)
}

fn print(lines: Str, edit lost: io.Error?) {
  io.write_stdout(lines) catch e { lost = e }
}
