// Reads a night's log, whether that's a rehearsal's entries or what the program printed.
import zone { Zone }
import ../journal { Entry }
import ../schedule { launch }

// A fault's `what` is in capitals.
pub data Line { time: Text, what: Text, subject: Text, lateness: Duration? = none }

fn Line.new(text: Str) -> Line {
  Line { time: text[..12], what: text[14..23].trim(), subject: text[24..].cut_text("  ").0 }
}

// A printed log's lines, without its heading and its summary.
pub fn entries_of(printed: Str) -> List<Text> {
  lines = printed.lines()
  lines[1..lines.size - 1].map(line => copy line)
}

// Their times are as they were printed.
pub fn printed_lines(printed: Str) -> List<Line> { entries_of(printed).map(text => Line(text)) }

// Their times are in seconds after launch, and each fixed event's start has its exact lateness.
pub fn lines_of(log: [Entry]) -> List<Line> {
  log.map(entry => {
    Line {
      ..Line(entry.line(Zone.new_utc())),
      time: seconds_after_launch(entry),
      lateness: lateness(entry),
    }
  })
}

fn seconds_after_launch(entry: Entry) -> Text {
  "{F64((entry.time - launch + 500us).ms()) / 1000.0}"
}

fn lateness(entry: Entry) -> Duration? {
  :confirmed(sent) = entry.event else return none
  if sent.command is :start(_) { entry.time - (try sent.item.window()).at } else { none }
}

// Typing ahead and loading, which most tests leave out of what they compare.
pub const routine: List<Text> = ["holding", "erased", "loaded"]

// Sums up a log, as in "faded bed, started news +0s", or with times, "faded bed 149.21". A line is
// left out if `omitted` has its `what`, its subject or the two together.
pub fn sum_up(lines: [Line], omitted: [Text] = [], with_times: Bool = false) -> Text {
  parts = lines.filter_map(line => {
    part = "{line.what} {line.subject}"
    if omitted.has(line.what) or omitted.has(line.subject) or omitted.has(part) { return none }
    if with_times { return "{part} {line.time}" }
    if line.lateness is some(late) {
      "{part} {if late < 0s { "" } else { "+" }}{late}"
    } else {
      part
    }
  })

  parts.join(", ")
}
