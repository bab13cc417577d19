// The items of a night's schedule, and the file that lists them.
import time
import zone { Zone }
import ./clock_times { ClockTime }
import ./protocol { Name }

const default_window = 5s
const shortest_filler = 10s

// A fixed event is aimed at `at`, and may start as late as `closes`.
pub data Window { at: Moment, closes: Moment } where at <= closes

// Optional items with lower numbers are dropped first. A probe isn't in the file, and is only there
// to time the player (see probes.stet). Filler is music for spare time, and isn't part of the
// running order.
pub type Role = fixed(Window) | required | optional(drop_order: Int) | probe | filler

pub data Item {
  name: Name,
  length: Duration,
  role: Role = :required,
  // The item may be faded once it has played this long. Without that permission, it's protected.
  shorten_to: Duration? = none,
  // Another item has been faded to make room for this optional one, so it may make the next fixed
  // event a little late.
  has_allowance: Bool = false,
  // This required item is held back, to end just before the next fixed event.
  leads_in: Bool = false,
}

pub fn Item.window(self) -> Window? {
  if @role is :fixed(window) { window } else { none }
}

pub data BadLine { number: Int, problem: Text }

pub data Schedule {
  // The running order, and then the fillers.
  items: List<Item>,
  // What there's no time for tonight, because the clocks go forward.
  lost: List<Item>,
}

// Reads lines such as "news 3m at 02:00 window 2s" and "song 3m20s optional 1 shorten-to 1m".
pub fn parse(text: Str, launch: Moment, local: Zone) -> Schedule {
  var lines = List<Line>(), fillers = List<Line>()
  for index, line in text.trim_prefix("\u{feff}").lines() {
    words = line.words().list()
    end = words.find_where(word => word.starts_with("#")) else words.size
    if end == 0 { continue }
    parsed = parse_line(index + 1, words[..end])
    if parsed.item.role is :filler { fillers.push(parsed) } else { lines.push(parsed) }
  }

  check_lead_ins(lines)
  fix_times(edit lines, launch, local)
  lost = take_lost_hours(edit lines)
  check_end(lines, launch)
  for filler in fillers { check_end([filler], launch) }
  Schedule { items: (lines + fillers).map(line => line.item), lost }
}

// A fixed event's item gets its role once all the times have been read.
data Line {
  number: Int,
  item: Item,
  at: ClockTime? = none,
  window: Duration = default_window,
  // The clocks go forward, and leave no room for this fixed event.
  is_lost: Bool = false,
}

fn parse_line(number: Int, words: [Str]) -> Line {
  [first, second, ..] = words else fail BadLine { number, problem: "expected a name and a length" }
  name = Name.of(first) else fail BadLine {
    number,
    problem: "a name has at most 255 bytes, and no * or control character",
  }

  var line = Line { number, item: Item { name, length: parse_span(number, second) } }
  var seen = List<Str>(), next = 2
  while next < words.size {
    keyword = words[next]
    if seen.has(keyword) { fail BadLine { number, problem: "{keyword} is given twice" } }
    seen.push(keyword)
    next += 1
    match keyword {
      "protected" => {}
      "leads-in" => line.item.leads_in = true
      "filler" => line.item = Item { ..line.item, role: :filler, shorten_to: 0s }
      else => {
        line.set(keyword, words.get(next) else "")
        next += 1
      }
    }
  }

  if contradiction(seen, line.item) is some(problem) { fail BadLine { number, problem } }
  line
}

fn Line.set(edit self, keyword: Str, value: Str) {
  number = @number
  match keyword {
    "at" => @at = clock_times.parse(value) else fail BadLine {
      number,
      problem: "expected a time such as 02:00, +90s or 2027-01-09T02:00:00Z",
    }
    "optional" => {
      order = value.to_int() else fail BadLine { number, problem: "optional needs a whole number" }
      @item.role = :optional(order)
    }
    "window" => @window = parse_span(number, value)
    "shorten-to" => @item.shorten_to = parse_span(number, value)
    else => fail BadLine { number, problem: "unknown word {keyword}" }
  }
}

fn parse_span(number: Int, word: Str) -> Duration {
  if time.parse_duration(word) is some(span) and span > 0s { return span }
  fail BadLine { number, problem: "expected a length of time above zero, such as 3m20s" }
}

fn contradiction(keywords: [Str], item: Item) -> Text? {
  if keywords.has("filler") {
    if keywords.size > 1 { return "filler takes no other words" }
    if item.length < shortest_filler { return "filler has to be at least {shortest_filler} long" }
  }

  if keywords.has("at") and keywords.has("optional") { return "a fixed event can't be optional" }
  if keywords.has("window") and not keywords.has("at") { return "only a fixed event has a window" }
  if item.leads_in and keywords.has("at") { return "a lead-in can't have a time of its own" }
  if item.leads_in and keywords.has("optional") { return "a lead-in can't be optional" }
  shortest = try item.shorten_to
  if keywords.has("protected") { return "a protected item can't be shortened" }
  if shortest >= item.length { "shorten-to has to be less than the length" } else { none }
}

fn check_lead_ins(lines: [Line]) {
  for index, line in lines {
    if not line.item.leads_in { continue }
    if lines.get(index + 1) is some(next) and (next.at is not none or next.item.leads_in) {
      continue
    }

    fail BadLine {
      number: line.number,
      problem: "a lead-in has to be followed by a fixed event or another lead-in",
    }
  }
}

// Gives each fixed event its window, or marks it as lost.
fn fix_times(edit lines: [Line], launch: Moment, local: Zone) {
  events = List.filled_by(lines.size, index => index).filter(index => lines[index].at is not none)
  last = events.last() else return
  var tail = lines[last].window
  for line in lines[last..] { tail += line.item.length }

  moments = clock_times.resolve(lines.filter_map(line => line.at), tail, launch, local) catch e {
    fail BadLine { number: lines[events[e.index]].number, problem: e.problem.message }
  }

  for index, moment in moments {
    edit line = lines[events[index]]
    match moment {
      some(at) => line.item.role = :fixed(Window { at, closes: at + line.window })
      none => line.is_lost = true
    }
  }
}

// Takes out each lost event, with the items up to the next event, and returns them.
fn take_lost_hours(edit lines: List<Line>) -> List<Item> {
  var kept = List<Line>(), lost_hours = List<List<Item>>(), is_lost = false
  for line in lines {
    if line.at is not none { is_lost = line.is_lost }
    if line.is_lost { lost_hours.push([]) }
    if is_lost { lost_hours[lost_hours.size - 1].push(line.item) } else { kept.push(line) }
  }

  lines = kept
  lost_hours.flat_map(with_drops_last)
}

// Puts the optional items after the others, in the order in which they're dropped.
fn with_drops_last(items: [Item]) -> List<Item> {
  items.sorted_by(item => if item.role is :optional(order) { (true, order) } else { (false, 0) })
}

// Sums of times are clamped, so an item that ended beyond the calendar would never be over.
fn check_end(lines: [Line], launch: Moment) {
  var end = launch
  for line in lines {
    end = max(end, line.item.window()?.closes else end) + line.item.length
    if end.ms() > time.max_millis {
      fail BadLine { number: line.number, problem: "this would end after the year 9999" }
    }
  }
}
