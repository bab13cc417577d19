// Runs the operator against the stand-in on a virtual clock, so that a night takes no time.
import ./journal { Entry }
import ./operator { Operator }
import ./stand_in { Habits, StandIn }

const erase_key: u8 = 0x15

pub fn run(take operating: Operator, habits: Habits, launch: Moment) -> List<Entry> {
  run_with_stalls(operating, habits, launch, _ => 0s)
}

// `stall` says how much longer than usual the player takes over a line.
fn run_with_stalls(
  take operating: Operator,
  habits: Habits,
  launch: Moment,
  stall: fn(Str) -> Duration,
) -> List<Entry> {
  origin = MonotonicTime.distant_past()
  var player = StandIn.new(habits), line = List<u8>(), log = List<Entry>(), elapsed = 0s
  loop {
    time = launch + elapsed
    while player.next_reply(origin + elapsed) is some(reply) {
      if operating.hear(reply, time) is some(event) { log.push(Entry { time, event }) }
    }

    step = operating.step(time)
    for event in step.events { log.push(Entry { time, event }) }

    // This does the job of the kernel's line editor.
    for key in step.keys.bytes(erase_key) {
      if key == '\r' {
        command = line.utf8_lossy()
        player.enter(command, origin + elapsed + stall(command))
      }

      if key == '\r' or key == erase_key { line.clear() } else { line.push(key) }
    }

    match step.next {
      :at_once => {}
      :wait(until) => {
        alarms = [until.map(end => end - launch), player.next_event().map(due => due - origin)]
        elapsed = alarms.filter_map(alarm => alarm).min() else panic("the stand-in always answers")
      }
      :finished => return log
    }
  }
}
