fn shown(keys: Keys) -> Text { keys.bytes('^').utf8_lossy() }

test "a held command is typed once, and then needs only Enter" {
  var keyboard = Keyboard.new()
  expect shown(keyboard.hold(:start("news"))) == "start news"
  expect shown(keyboard.hold(:start("news"))) == ""
  expect shown(keyboard.send(:start("news"))) == "\r"
  expect shown(keyboard.send(:load("song", 90s))) == "load song 1m30s\r"
}

test "a held command is erased before any other" {
  var keyboard = Keyboard.new()
  _ = keyboard.hold(:start("song"))
  expect shown(keyboard.hold(:fade("bed"))) == "^fade bed"
  expect shown(keyboard.send(:start("news"))) == "^start news\r"

  _ = keyboard.hold(:start("song"))
  expect shown(keyboard.hold(none)) == "^"
}
