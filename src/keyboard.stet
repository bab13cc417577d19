// The line that's being typed at the player's console. Only this module can make keystrokes, so it
// always knows what's on that line.
import ./protocol { Command }

// Keys to press, in this order: the one that erases the line, a command's text, and Enter.
pub type Keys {
  pub readonly erases: Bool = false,
  pub readonly types: Command? = none,
  pub readonly enters: Bool = false,
}

pub fn Keys.nothing() -> Keys { Keys {} }

// `erase_key` is the terminal's line-kill character, which is usually Ctrl-U.
pub fn Keys.bytes(self, erase_key: u8) -> List<u8> {
  var bytes = List<u8>()
  if @erases { bytes.push(erase_key) }
  if @types is some(command) { bytes.extend(command.line()) }
  if @enters { bytes.push('\r') }
  bytes
}

// Whether these keys, pressed when the line holds `line`, would run two commands together or send
// an empty line.
pub spec fn garbles(line: Command?, keys: Keys) -> Bool {
  (line is not none and not keys.erases and keys.types is not none)
    or (keys.enters and line_before_enter(line, keys) is none)
}

// The command that these keys give the player.
pub spec fn submitted(line: Command?, keys: Keys) -> Command? {
  if keys.enters { line_before_enter(line, keys) } else { none }
}

// The command that these keys leave on the line.
pub spec fn left_on_line(line: Command?, keys: Keys) -> Command? {
  if keys.enters { none } else { line_before_enter(line, keys) }
}

spec fn line_before_enter(line: Command?, keys: Keys) -> Command? {
  if keys.types is not none { keys.types } else if keys.erases { none } else { line }
}

// `held` has been typed, and is waiting for its Enter.
pub type Keyboard { pub readonly held: Command? = none }

pub fn Keyboard.new() -> Keyboard { Keyboard {} }

// Leaves just `wanted` on the line, without pressing Enter.
pub fn Keyboard.hold(edit self, wanted: Command?) -> Keys {
  claim not garbles(old @held, result) and not result.enters
  claim @held == wanted and left_on_line(old @held, result) == wanted

  if @held == wanted { return Keys {} }
  keys = Keys { erases: @held is not none, types: wanted }
  @held = wanted
  keys
}

// Gives the player this command, whatever was on the line.
pub fn Keyboard.send(edit self, command: Command) -> Keys {
  claim not garbles(old @held, result)
  claim submitted(old @held, result) == command and @held is none

  // A command that was typed in advance needs only its Enter.
  claim if old @held == command { not result.erases and result.types is none }

  typing = @hold(command)
  @held = none
  Keys { ..typing, enters: true }
}
