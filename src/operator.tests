import zone { Zone }
import ./journal { Entry }
import ./schedule { launch, read_items }

// An operator whose player is played by the test.
type Desk { operator: Operator, log: List<Text> = [] }

fn Desk.new(text: Str) -> Desk { Desk { operator: Operator.new(read_items(text)) } }

// Has the player say `line`, and returns the keys that follow. A ^ erases the line.
fn Desk.at(edit self, elapsed: Duration, line: Str = "") -> Text {
  time = launch + elapsed
  var events = List<Event>(), typed = ""
  if protocol.parse_reply(line) is some(reply) and @operator.hear(reply, time) is some(event) {
    events.push(event)
  }

  loop {
    step = @operator.step(time)
    typed.add(step.keys.bytes('^').utf8_lossy())
    events.extend(step.events)
    if step.next is not :at_once { break }
  }

  for event in events { @log.push(Entry { time, event }.line(Zone.new_utc())) }
  typed
}

test "the log has planned and confirmed times" {
  var desk = Desk.new("talk 10s; news 1m at +20s")
  expect desk.at(0s) == "load talk 10s\r"
  expect desk.at(2s, "* loaded talk") == "start talk\r"
  expect desk.at(3s, "* started talk") == "load news 1m0s\r"
  expect desk.at(4s, "* loaded news") == "start news"
  expect desk.at(14s, "* ended talk") == ""
  expect desk.at(19s) == "\r"
  expect desk.at(20.1s, "* started news") == ""
  expect desk.log.join("\n") == """
    00:00:02.000  loaded    talk             planned 00:00:01.000 (+1.000s), took 2.000s
    00:00:03.000  started   talk             planned 00:00:02.250 (+0.750s), took 1.000s
    00:00:04.000  loaded    news             planned 00:00:05.000 (-1.000s), took 1.000s
    00:00:04.000  holding   start news
    00:00:14.000  ended     talk             planned 00:00:13.000 (+1.000s)
    00:00:20.100  started   news             planned 00:00:20.000 (+0.100s), took 1.100s
    """
}

// Item a has been on the air since 2 s, and the news is loaded.
fn before_the_news(first_item: Str) -> Desk {
  var desk = Desk.new("{first_item}; news 1m at +20s; next 1s")
  _ = desk.at(0s)
  _ = desk.at(1s, "* loaded a")
  _ = desk.at(2s, "* started a")
  _ = desk.at(3s, "* loaded news")
  desk
}

test "a start that misses its window is erased, skipped and reported" {
  var desk = before_the_news("a 10s")
  expect desk.at(24s) == ""
  expect desk.at(24.001s) == "^load next 1s\r"
  expect desk.log.last_items(2).join("\n") == """
    00:00:24.001  SKIPPED   news             planned 00:00:20.000, can't start by 00:00:25.000
    00:00:24.001  erased    start news
    """
}

test "a held fade is erased when its item ends early" {
  var desk = before_the_news("a 1m shorten-to 1s")
  expect desk.at(9s, "* ended a") == "^start news"
}

test "the next start is typed during a fade, and held until the fade is done" {
  var desk = before_the_news("a 1m shorten-to 1s")
  expect desk.at(15s) == "\rstart news"
  expect desk.at(20s) == ""
  expect desk.at(21s, "* faded a") == "\r"
}

test "an item whose fade is refused plays on" {
  var desk = before_the_news("a 1m shorten-to 1s")
  _ = desk.at(15s)
  expect desk.at(20s, "* refused") == ""
  expect desk.log.last() == "00:00:20.000  refused   fade a"
  expect desk.at(21s, "* ended a") == "\r"
}

test "no stray reply is taken for the end of a protected item" {
  var desk = before_the_news("a 10s")
  stray = each("* ended b", "* cut b", "* faded a", "* started news", "* refused", "* ready")
  expect desk.at(20s, stray) == ""
}

test "a start that's confirmed after its window is reported, and plays on" {
  var desk = before_the_news("a 10s")
  expect desk.at(19s, "* ended a") == "\r"
  expect desk.at(26s, "* started news") == "load next 1s\r"
  expect desk.log.last()
    == "00:00:26.000  LATE      news             planned 00:00:20.000 (+6.000s), took 7.000s"
}

test "a start that's confirmed as its window closes isn't late" {
  var desk = before_the_news("a 10s")
  _ = desk.at(19s, "* ended a")
  _ = desk.at(25s, "* started news")
  expect desk.log.last() is some(line) and line.starts_with("00:00:25.000  started   news")
}

test "an item that won't load or start is reported and passed over" {
  var desk = Desk.new("a 1s; b 1s; c 1s")
  _ = desk.at(0s)
  expect desk.at(1s, "* refused") == "load b 1s\r"
  _ = desk.at(2s, "* loaded b")
  expect desk.at(3s, "* refused") == "load c 1s\r"
  expect desk.log.filter(line => line.contains("REFUSED"))
    == ["00:00:01.000  REFUSED   load a 1s", "00:00:03.000  REFUSED   start b"]
}

test "a fixed event's refusal is final from a minute before its time, whenever the load was sent" {
  var early = Desk.new("news 3s at +90s; show 3s")
  _ = early.at(0s)
  var late = copy early

  expect early.at(29.999s, "* refused") == "" and early.at(30s) == "load news 3s\r"
  expect early.log == ["00:00:29.999  refused   load news 3s"]
  expect late.at(30s, "* refused") == "load show 3s\r"
  expect late.log == ["00:00:30.000  REFUSED   load news 3s"]
}

test "an unready event keeps its place again if the clock is set back during its second load" {
  var desk = Desk.new("news 3s at +90s; show 3s")
  _ = desk.at(0s)
  _ = desk.at(1s, "* refused")
  _ = desk.at(30s)
  _ = desk.operator.follow_clock(-20s)
  expect desk.at(11s, "* refused") == "" and desk.at(30s) == "load news 3s\r"
}

test "a hung player is given up only after its item should have ended" {
  var desk = Desk.new("talk 10m; b 1s")
  _ = desk.at(0s)
  _ = desk.at(1s, "* loaded talk")
  _ = desk.at(2s, "* started talk")
  _ = desk.at(11m)
  expect desk.log.size == 2

  _ = desk.at(11m + 2s)
  expect desk.log[2..].join("\n") == """
    00:11:02.000  LOST      the player       it has ended, hung or been stopped
    00:11:02.000  CUT       talk             planned 00:10:02.000 (+60.000s)
    00:11:02.000  NO REPLY  load b 1s        planned 00:00:03.000
    00:11:02.000  ABANDONED b
    """
}

test "winding down erases the held command, and waits for a protected item" {
  var desk = before_the_news("a 10s")
  expect desk.operator.wind_down() is [:abandoned(_), :abandoned(_)]
  expect desk.at(4s) == "^"
  expect desk.operator.step(launch + 5s).next is :wait(_)
  _ = desk.at(12s, "* ended a")
  expect desk.operator.step(launch + 12s).next is :finished
}

test "winding down fades an item as soon as it has had the time that it was promised" {
  var desk = before_the_news("a 1m shorten-to 5s")
  _ = desk.operator.wind_down()
  expect desk.at(4s) == ""
  expect desk.operator.step(launch + 4s).next == :wait(launch + 7s)
  expect desk.at(6.999s) == ""
  expect desk.at(7s) == "\r"
  expect desk.at(9s, "* faded a") == ""
  expect desk.log.last()
    == "00:00:09.000  faded     a                planned 00:00:09.000 (+0.000s), took 2.000s"
  expect desk.operator.step(launch + 9s).next is :finished
}

test "winding down fades an item that should be about to end, and waits for the answer" {
  var desk = before_the_news("a 10s shorten-to 1s")
  _ = desk.operator.wind_down()
  expect desk.at(11.5s) == "^fade a\r"
  _ = desk.at(12s, "* ended a")
  expect desk.operator.step(launch + 12s).next is :wait(_)
  _ = desk.at(13s, "* refused")
  expect desk.operator.step(launch + 13s).next is :finished
}

test "an item whose start is unanswered at winding down is faded after its promised time" {
  var desk = Desk.new("a 1m shorten-to 2s; b 1s")
  _ = desk.at(0s)
  expect desk.at(1s, "* loaded a") == "start a\r"
  expect desk.operator.wind_down() is [:abandoned(_)]
  expect desk.at(1.5s) == ""
  expect desk.at(2s, "* started a") == "fade a"
  expect desk.at(3.999s) == ""
  expect desk.at(4s) == "\r"
}

test "winding down doesn't try again a fade that was refused" {
  var desk = before_the_news("a 1m shorten-to 1s")
  _ = desk.at(15s)
  _ = desk.at(16s, "* refused")
  _ = desk.operator.wind_down()
  expect desk.at(17s) == "^"
}

test "without winding down, the night's last item isn't faded" {
  var desk = Desk.new("a 1m shorten-to 1s")
  _ = desk.at(0s)
  _ = desk.at(1s, "* loaded a")
  expect desk.at(2s, "* started a") == ""
  expect desk.at(each(3s, 61s, 5m)) == ""
}

// The fade of the bed is unanswered. The song needs its Enter by 48 s for the news to be on time.
fn fading_for_a_song() -> Desk {
  var desk = Desk.new("bed 5m shorten-to 1s; song 10s optional 1; news 1m at +60s")
  _ = desk.at(0s)
  _ = desk.at(1s, "* loaded bed")
  _ = desk.at(2s, "* started bed")
  expect desk.at(3s, "* loaded song") == "fade bed"
  expect desk.at(44s) == "\rstart song"
  desk
}

test "only a fade that the player carries out gives the allowance" {
  var faded = fading_for_a_song()
  expect faded.at(49s, "* faded bed") == "\r"

  var refused = fading_for_a_song()
  _ = refused.at(49s, "* ended bed")
  expect refused.at(49s, "* refused") == "^load news 1m0s\r"
}

test "winding down during a fade abandons the song that it was for" {
  var desk = fading_for_a_song()
  expect desk.operator.wind_down() is [:abandoned(_), :abandoned(_)]
  expect desk.at(46s, "* faded bed") == "^"
  expect desk.operator.step(launch + 46s).next is :finished
}

test "an item gets the time that it was promised, though the clock is set forward" {
  var desk = before_the_news("a 1m shorten-to 10s")
  _ = desk.operator.follow_clock(8s)
  expect desk.at(19.999s) == ""
  expect desk.at(20s) == "\rstart news"
}

test "when the clock is set during a start, only a fixed event keeps its planned time" {
  (text, planned) = each(("a 1m", "00:00:03.250"), ("a 1m at +1s", "00:00:01.000"))
  var desk = Desk.new(text)
  _ = desk.at(0s)
  _ = desk.at(1s, "* loaded a")
  _ = desk.operator.follow_clock(2s)
  _ = desk.at(4s, "* started a")
  expect desk.log[1].contains("planned {planned}") and desk.log[1].ends_with("took 1.000s")
}

test "an item whose start is unanswered when the player is lost has its line" {
  var desk = Desk.new("a 1s; b 1s")
  _ = desk.at(0s)
  _ = desk.at(1s, "* loaded a")
  _ = desk.at(61s)
  expect desk.log[2..].join("\n") == """
    00:01:01.000  NO REPLY  start a          planned 00:00:01.250
    00:01:01.000  ABANDONED b
    """
}

test "a reply about another command isn't taken for the answer" {
  var desk = fading_for_a_song()
  expect desk.at(46s, each("* faded song", "* started bed", "* loaded bed")) == ""
  expect desk.at(47s, "* faded bed") == "\r"
}

test "an item that the player cuts is reported, and the air is clear" {
  var desk = before_the_news("a 10s")
  expect desk.at(19s, "* cut a") == "\r"
  expect desk.log.last()
    == "00:00:19.000  CUT       a                planned 00:00:12.000 (+7.000s)"
}

// The bed has been on the air since 4 s, and would play on past the news.
fn filling_a_gap() -> Desk {
  var desk = Desk.new("a 1s; news 1m at +60s; bed 5m filler")
  _ = desk.at(0s)
  _ = desk.at(1s, "* loaded a")
  expect desk.at(2s, "* started a") == "load bed 5m0s\r"
  expect desk.at(3s, "* loaded bed") == "start bed"
  expect desk.at(3s, "* ended a") == "\r"
  expect desk.at(4s, "* started bed") == "load news 1m0s\r"
  expect desk.at(5s, "* loaded news") == "fade bed"
  desk
}

test "winding down fades the filler on the air, and doesn't report it as abandoned" {
  var desk = filling_a_gap()
  expect desk.operator.wind_down() is [:abandoned(item)] and item.name == "news"
  expect desk.at(6s) == "\r"
  _ = desk.at(8s, "* faded bed")
  expect desk.operator.step(launch + 8s).next is :finished
}

test "filler is faded at once if the clock is set past the news" {
  var desk = filling_a_gap()
  _ = desk.operator.follow_clock(2m)
  expect desk.at(2m + 6s) == "\r"
}

type Seconds = Int where 1 <= it <= 8
type Jump = Int where -40 <= it <= 40
type Upset = refuse | end | cut | stray(Verb) | set_clock(Jump)

// After each upset, time passes and the player carries out the command that it has.
data Turn { upset: Upset?, wait: Seconds }

// A player that checks the rules from the keys that it gets, by a clock that's never set.
type Witness {
  desk: Desk,
  elapsed: Duration = 0s,
  clock_error: Duration = 0s,
  line: Text = "",
  job: Command? = none,
  playing: (Name, Duration)? = none,
  is_signaled: Bool = false,
  // The item whose fade it last got, until another starts.
  asked_to_fade: Name? = none,
}

fn Witness.say(edit self, reply: Reply) {
  for key in @desk.at(@elapsed + @clock_error, reply.line()).chars {
    if key == '\r' {
      @accept(protocol.parse_command(@line) else panic("the line is garbled"))
    }

    if key is '\r' | '^' { @line.clear() } else { @line.push_char(key) }
  }

  // After a signal, it's never left idle with something on the air that may be faded.
  if @is_signaled and @job is none and @playing is some((name, since)) {
    may_fade = name == "hum" or (name is "bed" | "drone" and @elapsed - since >= 15s)
    expect not may_fade or @asked_to_fade == name
  }
}

fn Witness.accept(edit self, command: Command) {
  expect @job is none
  if @is_signaled { expect command is :fade(name) and @asked_to_fade != name }
  if command is :start(_) { @asked_to_fade = none }
  if command is :fade(name) { @asked_to_fade = name }

  match command {
    :load(_, _) => {}
    :start(_) => expect @playing is none
    :fade("hum") => expect @playing?.0 == "hum"
    :fade(name) => expect name is "bed" | "drone"
      and @playing is some((on_air, since))
      and on_air == name
      and @elapsed - since >= 15s
  }

  @job = command
}

fn Witness.take_turn(edit self, turn: Turn) {
  match turn.upset {
    some(:refuse) => if @job.take() is not none { @say(:refused) }
    some(:end) => if @playing.take() is some((name, _)) { @say(:ended(name)) }
    some(:cut) => if @playing.take() is some((name, _)) { @say(:cut(name)) }
    some(:stray(verb)) => @say(:done(verb, "other"))
    some(:set_clock(seconds)) => {
      @clock_error += 1s * seconds
      _ = @desk.operator.follow_clock(1s * seconds)
    }
    none => {}
  }

  @say(:ready)
  @elapsed += 1s * turn.wait
  command = @job.take() else return
  if command is :start(name) { @playing = (name, @elapsed) }
  if command is :fade(_) { @playing = none }
  @say(:done(command.verb(), command.item()))
}

test "the rules hold through refusals, clock changes, winding down and the loss of the player" (
  before: List<Turn>,
  winding_down: List<Turn>?,
  has_filler: Bool,
) {
  text = "bed 5m shorten-to 15s; song 9s optional 2; plug 9s optional 1; pips 1s at +70s;"
    + "drone 5m shorten-to 15s optional 1; talk 9s; news 9s at +130s"
  filled =
    text.replace("bed 5m", "bed 16s").replace("talk 9s", "talk 9s leads-in") + ";hum 20s filler"
  var witness = Witness { desk: Desk.new(if has_filler { filled } else { text }) }
  for turn in before { witness.take_turn(turn) }

  var events = List<Event>()
  if winding_down is some(turns) {
    events += witness.desk.operator.wind_down()
    witness.is_signaled = true
    for turn in turns { witness.take_turn(turn) }
    witness.is_signaled = false  // A lost player can't fade anything.
  }

  events += witness.desk.operator.lose_player()
  witness.say(:ready)
  expect witness.line == ""

  lines = witness.desk.log + events.map(event => Entry { time: launch, event }.line(Zone.new_utc()))
  for name in ["bed", "song", "plug", "pips", "drone", "talk", "news"] {
    expect lines.any(line => settled_by(line) == name)
  }

  expect lines.count(line => settled_by(line) == "hum" and line.contains("REFUSED")) <= 1
}

// The item whose fate this line of the log gives.
fn settled_by(line: Str) -> Text? {
  match line.words().list()[1..] {
    ["started" | "LATE" | "dropped" | "SKIPPED" | "ABANDONED", name, ..] => name
    ["REFUSED", "load" | "start", name, ..] | ["NO", "REPLY", "start", name, ..] => name
    else => none
  }
}
