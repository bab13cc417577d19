const launch = MonotonicTime.distant_past()
const steady = Habits { load: 1s, start: 2s, fade: 3s, jitter: 0 }

// The player takes longer than usual over a line, or refuses it.
pub type Mishap = stall(Duration) | refusal

pub fn enter_with(mishap: Mishap?, edit player: StandIn, line: Str, now: MonotonicTime) {
  match mishap {
    none => player.enter(line, now)
    some(:stall(extra)) => player.enter(line, now + extra)
    // The stand-in can't be told to refuse a good command, but it refuses a line that isn't one.
    some(:refusal) => player.enter("", now)
  }
}

// Enters all the lines at once, and returns each reply with its time.
fn replies(habits: Habits, lines: [Str]) -> List<(Duration, Text)> {
  var player = StandIn.new(habits), heard = List<(Duration, Text)>()
  for line in lines { player.enter(line, launch) }
  while player.next_event() is some(now) {
    expect player.next_reply(now - 1us) is none or now == launch
    while player.next_reply(now) is some(reply) { heard.push((now - launch, reply.line())) }
  }

  heard
}

test "an item is loaded, started and played to its end" {
  expect replies(Habits { ..steady, overrun: 5s }, ["load a 1m", "start a"])
    == [(1s, "* loaded a"), (3s, "* started a"), (68s, "* ended a")]
}

test "a fade ends an item, unless it has ended by then" {
  expect replies(steady, ["load a 1m", "start a", "fade a"])[2..] == [(6s, "* faded a")]
  expect replies(steady, ["load a 1s", "start a", "fade a"])[2..]
    == [(4s, "* ended a"), (6s, "* refused")]
}

test "a start cuts off whatever is playing" {
  expect replies(steady, ["load a 1m", "start a", "load b 1s", "start b"])[3..]
    == [(6s, "* cut a"), (6s, "* started b"), (7s, "* ended b")]
}

test "what the player can't do is refused" {
  line = each("start b", "fade a", "load b 0s", "start afade a", "")
  expect replies(steady, ["load a 1s", line]).map(reply => reply.1) == ["* loaded a", "* refused"]
}

test "delays are uneven, within the jitter" (seed: u32) {
  var player = StandIn.new(Habits { seed })
  delays = List.filled_by(50, _ => player.uneven(1s))
  expect delays.all(delay => 750ms <= delay <= 1250ms)
  expect delays.any(delay => delay < 1s) and delays.any(delay => delay > 1s)
}
