test "a command reads back as it was typed" (command: Command) {
  expect parse_command(command.line()) == command
}

test "a reply reads back, even behind a prompt and an echo" (reply: Reply, held: Command) {
  expect parse_reply(reply.line()) == reply
  expect parse_reply("player> {held.line()}{reply.line()}\r") == reply
}

test "a row of stars begins any reply but a refusal" (reply: Reply, before: Text, stars: u8) {
  row = "{before}{"*".repeat(Int(stars) + 1)}"
  expect parse_reply("{row}{reply.line()}") == if reply is :refused { none } else { some(reply) }
  expect parse_reply("{row} {reply.line()}") == reply
}

type Piece = reply(Reply) | bytes(List<u8>) | row(u8, Length) | blanks(Length) | star | ended
type Length = Int where 0 <= it <= 2000

fn Piece.printed(self) -> List<u8> {
  match self {
    :reply(reply) => reply.line().into_bytes()
    :bytes(bytes) => bytes
    :row(byte, length) => List.filled(length, byte)
    :blanks(length) => " ".repeat(length).into_bytes()
    :star => concat(["*"])
    :ended => concat(["* ended "])
  }
}

test "a line gives the same reply wherever it's abridged" (pieces: List<Piece>, rest: Length) {
  line = pieces.flat_map(piece => piece.printed())
  split = max(line.size - rest, 0)
  short = abridge(line[..split])
  expect short.size < 1000 and parse_reply(concat([short, line[split..]])) == parse_reply(line)
}

test "abridging keeps the longest name, and doesn't make a name of a longer word" {
  name = "x".repeat(255)
  expect parse_reply(abridge("* ended {name}"))?.line() == "* ended {name}"
  expect parse_reply(abridge("* ended {name}{each("x", " x")}")) is none
}

test "no command holds a key that a terminal would act on" (command: Command) {
  expect command.line().bytes.all(byte => byte >= ' ' and byte != 127)
}

test "a name is one printable word" {
  expect Name.of(each("news", "Nachtmusik-für-Streicher.flac", "x".repeat(255))) is not none
  expect Name.of(each("", "two words", "a*", "x".repeat(256))) is none
  expect Name.of("a{Char(u8(each(0..=32)))}b") is none
  expect Name.of("a{Char(u8(127))}") is none
}

expect parse_reply(each("", "Player 1.0", "started news", "* paused news", "* started")) is none
expect parse_reply("* refused no such item") == :refused
expect parse_command(each("", "start", "load news soon", "start newsfade bed")) is none
