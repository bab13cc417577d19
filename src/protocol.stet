// What's typed at the player's console, and what the player says back.
import time

// A terminal acts on control characters, and drops the end of a very long line.
const max_name_bytes = 255

// A player has hung if it takes this long to say that it's ready, to take keys or to answer them.
pub const patience = 1m

pub type Name = Text where is_name(it)

fn is_name(text: Str) -> Bool {
  1 <= text.size <= max_name_bytes
    and text.chars.all(c => not (c.is_space() or c.is_unsafe_to_print() or c == '*'))
}

pub table Verb | past: Str {
  load         | "loaded"
  start        | "started"
  fade         | "faded"
}

// The player has no audio files, so `load` tells it how long the item is.
pub type Command = load(Name, Duration) | start(Name) | fade(Name)

pub fn Command.verb(self) -> Verb {
  match self {
    :load(_, _) => :load
    :start(_) => :start
    :fade(_) => :fade
  }
}

pub fn Command.item(self) -> Name {
  match self {
    :load(name, _) | :start(name) | :fade(name) => name
  }
}

pub fn Command.line(self) -> Text {
  match self {
    :load(name, length) => "load {name} {time.format_duration(length)}"
    :start(name) => "start {name}"
    :fade(name) => "fade {name}"
  }
}

pub fn parse_command(line: Str) -> Command? {
  match line.words().list() {
    ["load", name, length] => :load(try Name.of(name), try time.parse_duration(length))
    ["start", name] => :start(try Name.of(name))
    ["fade", name] => :fade(try Name.of(name))
    else => none
  }
}

// Each command gets one `done` or `refused`. `ended` comes when an item has played to its end, and
// `cut` when another was started over it.
pub type Reply = ready | done(Verb, Name) | refused | ended(Name) | cut(Name)

pub fn Reply.line(self) -> Text {
  match self {
    :ready => "* ready"
    :done(verb, name) => "* {verb.past} {name}"
    :refused => "* refused"
    :ended(name) => "* ended {name}"
    :cut(name) => "* cut {name}"
  }
}

// A reply begins at its star, since it may follow a prompt or the echo of a half-typed command.
// Returns none for anything else that a player prints.
pub fn parse_reply(line: [u8]) -> Reply? {
  star = try line.find_last('*')
  match deciding_words(line[star + 1..]).map(word => word.utf8()) {
    [some("ready")] => :ready
    // A refusal names no item, so only its single star tells it from "*** refused connection".
    [some("refused"), ..] => if line[..star].ends_with("*") { none } else { :refused }
    [some("ended"), some(name)] => :ended(try Name.of(name))
    [some("cut"), some(name)] => :cut(try Name.of(name))
    [some(past), some(name)] =>
      :done(try Verb.all.first_where(verb => verb.past == past), try Name.of(name))
    else => none
  }
}

// Returns a short line that gives the same reply as this unfinished one, however it goes on.
pub fn abridge(line: [u8]) -> List<u8> {
  star = line.find_last('*') else return []
  var short = copy line[max(star - 1, 0)..=star]
  for word in deciding_words(line[star + 1..]) {
    short.push(' ')
    short.extend(word)
  }

  if line[line.size - 1].is_space() { short.push(' ') }
  short
}

// Enough of the text after a star to tell if it has a third word, or one that's too long for a
// name.
fn deciding_words(text: [u8]) -> List<[u8]> {
  text.words().list().first_items(3).map(word => word.first_items(max_name_bytes + 1))
}
