// Does the job of the kernel's line editor, for a stand-in that has no real terminal.

// Ctrl-U, as on most terminals.
pub const erase_key: u8 = 0x15

pub type LineEditor { line: List<u8> = [] }

pub fn LineEditor.new() -> LineEditor { LineEditor {} }

// Returns the line, if this key enters it.
pub fn LineEditor.press(edit self, key: u8) -> Text? {
  entered = if key == '\r' { @line.utf8_lossy() } else { none }
  if key == '\r' or key == erase_key { @line.clear() } else { @line.push(key) }
  entered
}

test "a line is passed on at its Enter, without what was erased" {
  var editor = LineEditor.new(), entered = List<Text>()
  for key in "start a\u{15}fade b\rstart c\rload".bytes {
    if editor.press(key) is some(line) { entered.push(line) }
  }

  expect entered == ["fade b", "start c"]
}
