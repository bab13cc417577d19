// Runs the stand-in as a console program. It reads whole lines, so until Enter is pressed a command
// stays in the kernel's line editor, where it can still be erased.
import io
import tasks
import ./protocol { Reply }
import ./stand_in { Habits, StandIn }

// Returns when the input ends.
pub fn run(habits: Habits) {
  var player = StandIn.new(habits), unread = List<u8>()
  say(:ready)

  loop {
    while player.next_reply(Clock.monotonic()) is some(reply) { say(reply) }

    // Linux may stretch a wait by a thousandth, so a long one is taken a second at a time.
    wait = player.next_event().map(due => (due - Clock.monotonic()).clamp(1us, 1s)) else forever
    match tasks.limit_waits(wait, () => Stdin.read(4096)) {
      :ok(bytes) => unread.extend(bytes)
      :timed_out | :canceled => {}
      :closed => return
      :failed(_) | :malformed => fail ConsoleLost {}
    }

    while unread.find('\n') is some(end) {
      player.enter(unread[..end].utf8_lossy(), Clock.monotonic())
      unread.remove_range(0, end + 1)
    }
  }
}

pub data ConsoleLost {}

fn say(reply: Reply) {
  io.write_stdout("{reply.line()}\n") catch _ { fail ConsoleLost {} }
}
