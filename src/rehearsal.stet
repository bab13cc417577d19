// Runs the operator against the stand-in on a virtual clock, so that a night takes no time.
import ./journal { Entry }
import ./line_editor { LineEditor }
import ./operator { Operator }
import ./stand_in { Habits, StandIn }

// What the stand-in's clock reads at launch.
const origin = MonotonicTime.distant_past()

pub fn run(take operating: Operator, habits: Habits, launch: Moment) -> List<Entry> {
  run_through(operating, habits, launch, (edit player, line, now) => player.enter(line, now))
}

// `enter` gives the player each line. Only tests pass any other, to make it stall or refuse.
fn run_through(
  take operating: Operator,
  habits: Habits,
  launch: Moment,
  enter: fn(edit StandIn, Str, MonotonicTime),
) -> List<Entry> {
  var player = StandIn.new(habits), editor = LineEditor.new(), log = List<Entry>(), elapsed = 0s
  loop {
    time = launch + elapsed
    while player.next_reply(origin + elapsed) is some(reply) {
      if operating.hear(reply, time) is some(event) { log.push(Entry { time, event }) }
    }

    step = operating.step(time)
    for event in step.events { log.push(Entry { time, event }) }
    for key in step.keys.bytes(line_editor.erase_key) {
      if editor.press(key) is some(line) { enter(edit player, line, origin + elapsed) }
    }

    match step.next {
      :at_once => {}
      :wait(until) => {
        alarms = [until.map(end => end - launch), player.next_event().map(due => due - origin)]
        elapsed = alarms.filter_map(alarm => alarm).min() else panic("the stand-in always answers")
      }
      :finished => return log
    }
  }
}
