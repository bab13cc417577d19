// Runs the operator against the stand-in on a virtual clock, so that a night takes no time.
import ./journal { Entry }
import ./operator { Operator }
import ./stand_in { Habits, StandIn }

const erase_key: u8 = 0x15

pub fn run(take operating: Operator, habits: Habits, launch: Moment) -> List<Entry> {
  run_with_mishaps(operating, habits, launch, (_, _) => :stall(0s))
}

// The player takes longer than usual over a line, or refuses it.
type Mishap = stall(Duration) | refusal

fn run_with_mishaps(
  take operating: Operator,
  habits: Habits,
  launch: Moment,
  mishap: fn(Str, Moment) -> Mishap,
) -> List<Entry> {
  origin = MonotonicTime.distant_past()
  var player = StandIn.new(habits), line = List<u8>(), log = List<Entry>(), elapsed = 0s
  loop {
    time = launch + elapsed
    while player.next_reply(origin + elapsed) is some(reply) {
      if operating.hear(reply, time) is some(event) { log.push(Entry { time, event }) }
    }

    step = operating.step(time)
    for event in step.events { log.push(Entry { time, event }) }

    // This does the job of the kernel's line editor.
    for key in step.keys.bytes(erase_key) {
      if key == '\r' {
        command = line.utf8_lossy()
        match mishap(command, time) {
          :stall(extra) => player.enter(command, origin + elapsed + extra)
          :refusal => player.enter("", origin + elapsed)
        }
      }

      if key == '\r' or key == erase_key { line.clear() } else { line.push(key) }
    }

    match step.next {
      :at_once => {}
      :wait(until) => {
        alarms = [until.map(end => end - launch), player.next_event().map(due => due - origin)]
        elapsed = alarms.filter_map(alarm => alarm).min() else panic("the stand-in always answers")
      }
      :finished => return log
    }
  }
}
