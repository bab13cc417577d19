// How the tests in nights/ rehearse a night on the virtual clock, and sum up what happened.
import ./nights/logs { lines_of, routine, sum_up }
import ./probes { with_probes }
import ./schedule { Item, launch, read_items }
import ./stand_in { Mishap, enter_with }

pub const steady = Habits { jitter: 0 }

// The items of a schedule, with the probes that a run begins with.
pub fn probed(text: Str) -> List<Item> { with_probes(read_items(text), launch) }

pub fn rehearse(items: [Item], habits: Habits) -> List<Entry> {
  run(Operator.new(items), habits, launch)
}

// `mishap` is asked about each line, with the time of its Enter.
pub fn run_with_mishaps(
  items: [Item],
  habits: Habits,
  mishap: fn(Str, Moment) -> Mishap?,
) -> List<Entry> {
  run_through(Operator.new(items), habits, launch, (edit player, line, now) => {
    enter_with(mishap(line, launch + (now - origin)), edit player, line, now)
  })
}

// The player takes `slip` longer than usual over the command whose verb and name are `slow_line`.
pub fn run_with_slip(items: [Item], habits: Habits, slow_line: Str, slip: Duration) -> List<Entry> {
  run_with_mishaps(items, habits, (line, _) => {
    if line.words().list().first_items(2).join(" ") == slow_line { :stall(slip) } else { none }
  })
}

// What became of each item. If one is named "top", this begins after its start.
pub fn story(text: Str, habits: Habits = steady, probes: Size = 3) -> Text {
  items = with_probes(read_items(text), launch, count: probes)
  lines = lines_of(rehearse(items, habits))
  top = lines.find_where(line => (line.what, line.subject) == ("started", "top")) else -1
  sum_up(lines[top + 1..], routine + ["ended"])
}

// What gave way, and how late the news was, if the fade of the bed took `slip` longer than usual.
pub fn cost(text: Str, habits: Habits = steady, slip: Duration = 0s) -> Text {
  log = run_with_slip(probed(text), habits, "fade bed", slip)
  lines = lines_of(log).filter(line => line.what != "started" or line.subject == "news")
  sum_up(lines, routine + ["ended", "faded (silence)"])
}

// What was heard after the top of the hour, and what gave way, in seconds after launch.
// The player refuses any line that begins with `refused`.
pub fn timeline(text: Str, habits: Habits = steady, refused: Str? = none) -> Text {
  log = run_with_mishaps(probed(text), habits, (line, _) => {
    if refused is some(prefix) and line.starts_with(prefix) { :refusal } else { none }
  })

  sum_up(lines_of(log), routine + ["top", "(silence)"], with_times: true)
}
