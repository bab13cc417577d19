// The player's process, and the pseudo-terminal that it takes for its keyboard and screen.
import exec
import net
import tasks
import ./keyboard { Keys }
import ./protocol { Reply, patience }

// This is far longer than a reply.
const chunk_bytes = 4096

// Dropping this kills the player.
pub type PlayerTerminal {
  child: exec.Child,
  master: net.ConnId,
  erase_key: u8 = 0,
  unread: List<u8> = [],
}

pub data CannotStart { reason: Text }

// Starts the player, and waits until it's ready, so that its startup isn't taken for a delay.
pub fn PlayerTerminal.start(command: Command) -> PlayerTerminal {
  // An echo could land in the middle of a reply.
  var modes = exec.TerminalModes {}
  modes.set([:echo], false)
  options = exec.Start {
    input: :terminal,
    output: :terminal,
    error: :terminal,
    terminal_modes: modes,
    group: :tree(0s),  // A helper that outlived the player would keep its terminal from closing.
    input_permit: exec.any_input(),  // A Name is one word, with no control characters.
  }

  child = match exec.start(command, options) {
    :started(started) => started
    :not_runnable => fail CannotStart { reason: "it isn't a program" }
    :failed(cause) => fail CannotStart { reason: "{cause}" }
  }

  master = Exec.stream(child, :input) else panic("the input is a terminal")
  var player = PlayerTerminal { child, master }
  player.await_ready()
  player.erase_key = find_erase_key(master)
  player
}

fn PlayerTerminal.await_ready(edit self) {
  deadline = Clock.monotonic() + patience
  while Clock.monotonic() < deadline and @listen(deadline - Clock.monotonic()) {
    while @next_reply() is some(reply) {
      if reply is :ready { return }
    }
  }

  fail CannotStart { reason: "it didn't say that it was ready" }
}

// The kernel's line editor is what holds and erases a command, and the player may have set it up
// differently.
fn find_erase_key(master: net.ConnId) -> u8 {
  :ok(modes) = Exec.modes(master) else fail CannotStart { reason: "its terminal can't be read" }
  if not modes.has(:icanon) or modes.character(:kill) == 0 {
    fail CannotStart { reason: "its terminal has no way to erase a line" }
  }

  modes.character(:kill)
}

// Returns false if the player has gone.
pub fn PlayerTerminal.press(self, keys: Keys) -> Bool {
  bytes = keys.bytes(@erase_key)
  bytes.is_empty() or tasks.limit_waits(patience, () => Net.write(@master, bytes)) is :sent
}

// Waits up to `time` for the player to print something. Returns false if the player has gone.
pub fn PlayerTerminal.listen(edit self, time: Duration) -> Bool {
  match tasks.limit_waits(max(time, 1us), () => Net.read(@master, edit @unread, chunk_bytes)) {
    :ok(_) | :timed_out | :canceled => true
    :closed | :malformed => false
  }
}

pub fn PlayerTerminal.next_reply(edit self) -> Reply? {
  while @unread.find('\n') is some(end) {
    reply = protocol.parse_reply(@unread[..end])
    @unread.remove_range(0, end + 1)
    if reply is not none { return reply }
  }

  // A meter that's redrawn in place never ends its line.
  if @unread.size > chunk_bytes { @unread = protocol.abridge(@unread) }
  none
}

// Gives the player a moment to tidy up, as it would have if its terminal were closed.
pub fn PlayerTerminal.hang_up(self) { _ = exec.stop(@child, :hup, 2s) }
