import ./schedule { launch, read_items }

// Typically 2 s to load, 1 s to start and 4 s to fade. The slow delays are 2.52, 1.27 and 5.02 s.
fn learned() -> Delays {
  var known = Delays.new()
  known.learn(:load, 2s)
  known.learn(:start, 1s)
  known.learn(:fade, 4s)
  known
}

fn kept_names(text: Str) -> Text {
  waiting = read_items(text)
  known = learned()
  block = next_block(waiting, known) else return "no fixed event"
  var names = ""
  for index, is_kept in block.kept(launch) {
    if is_kept { names.add(waiting[index].name) }
  }

  names
}

test kept_names {
  // The starts count, and so does the last millisecond.
  "a 9s optional 2; b 9s optional 1; c 9s; news 1m at +31s" => "abc"
  "a 9s optional 2; b 9s optional 1; c 9s; news 1m at +30.999s" => "ac"
  "a 9s optional 2; b 9s optional 1; c 9s; news 1m at +20s" => "c"
  "a 9s optional 1; b 9s optional 1; news 1m at +20s"       => "b"

  // The order holds even where dropping another item would have been enough.
  "a 1h optional 2; b 9s optional 1; news 1m at +1m"        => ""

  // Shortening comes before dropping.
  "a 9s optional 1; b 1h shorten-to 5s; news 1m at +21s"    => "ab"
  "a 9s optional 1; b 1h shorten-to 5s; news 1m at +20s"    => "b"

  // A short item takes as long as loading the next one.
  "a 100ms optional 1; news 1m at +4s"                      => "a"
  "a 100ms optional 1; news 1m at +3.9s"                    => ""

  // A required item may use the event's window, but no more.
  "a 9s optional 1; b 1m; news 1m at +1m window 5s"         => "b"
  "a 9s optional 1; b 1m; news 1m at +1m window 1s"         => "a"

  // Playing a would cost b its window.
  "a 9s optional 1; b 9s; news 1m at +21s window 100ms"     => "b"

  "a 1h optional 1"                                         => "no fixed event"
}

test "deadlines leave room for a slow player, and none for what will be dropped" {
  waiting = read_items("a 10s; b 1h optional 1; news 1m at +100s window 2s")
  known = learned()
  block = next_block(waiting, known) else panic("the news is fixed")
  expect block.clear_by(launch) - launch == 100s - 1270ms - 10s - 1270ms
  expect block.last_enter(waiting[0]) - launch == 102s - 1270ms - 10s - 1270ms
}

expect first_to_drop(read_items("a 1s optional 5; b 1s optional -3; c 1s optional -3")) == 1
expect first_to_drop(read_items("a 1s; b 1s optional 5; news 1s at +1m; c 1s optional 1")) == 1
expect first_to_drop(read_items(each("", "a 1s; news 1s at +1m; c 1s optional 1"))) is none
