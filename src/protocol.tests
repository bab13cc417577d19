test "a command reads back as it was typed" (command: Command) {
  expect parse_command(command.line()) == command
}

test "a reply reads back, even behind a prompt and an echo" (reply: Reply, held: Command) {
  expect parse_reply(reply.line()) == reply
  expect parse_reply("player> {held.line()}{reply.line()}\r") == reply
}

test "a row of stars begins any reply but a refusal" (reply: Reply, before: Text, stars: u8) {
  row = "{before}{"*".repeat(Int(stars) + 1)}"
  expect parse_reply("{row}{reply.line()}") == if reply is :refused { none } else { some(reply) }
  expect parse_reply("{row} {reply.line()}") == reply
}

test "no command holds a key that a terminal would act on" (command: Command) {
  expect command.line().bytes.all(byte => byte >= ' ' and byte != 127)
}

test "a name is one printable word" {
  expect Name.of(each("news", "Nachtmusik-für-Streicher.flac", "x".repeat(255))) is not none
  expect Name.of(each("", "two words", "a*", "x".repeat(256))) is none
  expect Name.of("a{Char(u8(each(0..=32)))}b") is none
  expect Name.of("a{Char(u8(127))}") is none
}

expect parse_reply(each("", "Player 1.0", "started news", "* paused news", "* started")) is none
expect parse_reply("* refused no such item") == :refused
expect parse_command(each("", "start", "load news soon", "start newsfade bed")) is none
