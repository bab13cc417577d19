// Judges from a night's log whether each drop, skip and fade was needed, without the planner's
// help.
import ./decide { OnAir }
import ./journal { Entry }
import ./protocol { Verb }
import ./schedule { Item, Window }

// How long a player takes over each command.
pub data Speed { load: Duration, start: Duration, fade: Duration }

// What the operator leaves room for, if the player has taken this long.
pub fn Speed.with_margin(self) -> Speed {
  Speed { load: @load * 5 / 4 + 20ms, start: @start * 5 / 4 + 20ms, fade: @fade * 5 / 4 + 20ms }
}

// The soonest that another item can start, if its load is sent at `now`.
fn Speed.next_start(self, playing: OnAir?, now: Moment) -> Moment {
  loaded = now + @load
  some(OnAir { item, since }) = playing else return loaded + @start
  if item.role is :probe and item.shorten_to is not none { return loaded + @fade + @start }
  ended = max(loaded, since + item.length)
  faded = item.shorten_to.map(promised => max(loaded, since + promised) + @fade)
  min(ended, faded else ended) + @start
}

// The soonest that anything can follow these items, if the first starts at `first`.
pub fn Speed.start_after(self, items: [Item], first: Moment) -> Moment {
  var since = first
  for item in items { since = @next_start(OnAir { item, since }, since) }
  since
}

// The longest that each command has taken, or twice its guess if it hasn't been timed.
fn slowest(log: [Entry]) -> Speed {
  Speed {
    load: times(log, :load).max() else 2s,
    start: times(log, :start).max() else 500ms,
    fade: times(log, :fade).max() else 4s,
  }
}

// The median of each command's last 15 times, or its guess.
fn usual(log: [Entry]) -> Speed {
  Speed {
    load: median(times(log, :load).last_items(15)) else 1s,
    start: median(times(log, :start).last_items(15)) else 250ms,
    fade: median(times(log, :fade).last_items(15)) else 2s,
  }
}

fn median(spans: [Duration]) -> Duration? { spans.sorted().get((spans.size - 1) / 2) }

fn times(log: [Entry], verb: Verb) -> List<Duration> {
  log.filter_map(entry => {
    :confirmed(sent) = entry.event else return none
    if sent.command.verb() == verb { entry.time - sent.entered } else { none }
  })
}

// Nothing may give way if there's time for it even at the slowest that the player has been.
pub fn check_need(items: [Item], log: [Entry]) {
  var waiting = copy items, playing: OnAir? = none
  for line, entry in log {
    match entry.event {
      :confirmed(sent) if sent.command is :start(_) => {
        playing = OnAir { item: waiting.remove(0), since: entry.time }
      }
      :confirmed(sent) if sent.command is :fade(_) => playing = none
      :ended(_) => playing = none
      :dropped(item) | :skipped(item) => {
        speed = slowest(log[..line]).with_margin()
        if item.role is :fixed(window) {
          expect entry.time + speed.start > window.closes
        } else {
          expect is_short_of_time(
            waiting,
            usual(log[..line]),
            speed,
            speed.next_start(playing, entry.time),
          )
        }

        waiting.remove(
          waiting.find_where(each => each.name == item.name) else panic("it's waiting")
        )
      }
      else => {}
    }

    // A fade is logged when it's confirmed, and is judged by how things stood at its Enter.
    if fade_after(log, line) is some(entered) {
      speed = slowest(log[..=line]).with_margin()
      expect is_short_of_time(
        waiting,
        usual(log[..=line]),
        speed,
        entered + speed.fade + speed.start,
      )
    }
  }
}

// If a fade of something other than a probe was entered between this line and the next, its time.
fn fade_after(log: [Entry], line: Int) -> Moment? {
  answer = try log[line + 1..].first_where(entry => entry.event is :confirmed(_))
  :confirmed(sent) = answer.event else return none
  if sent.command is not :fade(_) or sent.item.role is :probe { return none }
  if log[line].time <= sent.entered < log[line + 1].time { sent.entered } else { none }
}

pub fn is_short_of_time(waiting: [Item], typical: Speed, slow: Speed, first: Moment) -> Bool {
  count = waiting.find_where(item => item.role is :fixed(_)) else return false
  window = narrowed(waiting[count..], typical, slow)
  latest = min(window.at, window.closes - slow.load - slow.start - slow.fade)
  slow.start_after(waiting[..count], first) >= latest
}

// The first item's window, if it had been written just narrow enough for the later fixed events.
pub fn narrowed(items: [Item], typical: Speed, slow: Speed) -> Window {
  first = items[0].window() else panic("it's fixed")
  var savable = List<(Item, Window)>(), start = first.at
  for item in items {
    if item.role is :fixed(window) and start <= window.closes {
      savable.push((item, window))
      start = typical.start_after([item], max(start, window.at))
    }
  }

  var (_, next) = savable.pop() else panic("the first is on time")
  for (item, window) in reverse savable {
    spare = next.closes - slow.start_after([item], window.at)
    next = Window { at: window.at, closes: window.at + spare.clamp(0s, window.closes - window.at) }
  }

  next
}
