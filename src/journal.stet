// The station's log: what was planned, and what the player confirmed.
import zone { Zone }
import ./decide { OnAir, Sent }
import ./protocol { Command, Name }
import ./schedule { Item }

// A longer silence between two items is logged as dead air.
const longest_pause = 3s

pub type Event =
  | held(Command)
  | erased(Command)
  | confirmed(Sent)
  | refused(Sent)
  | ended(OnAir)
  | cut(OnAir)
  | dropped(Item)
  | skipped(Item)
  | lost_to_clocks(Item)
  | player_lost
  | unanswered(Sent)
  | stopping
  | abandoned(Item)
  | clock_set(by: Duration)
  | dead_air(before: Name, lasted: Duration)

// An optional item counts as dropped, even if it's the clocks that leave no time for it.
fn Event.is_drop(self) -> Bool {
  self is :dropped(_) or (self is :lost_to_clocks(item) and item.role is :optional(_))
}

pub data Entry { time: Moment, event: Event }

// Dropping and shortening are within the schedule's terms, so they aren't faults.
pub fn Entry.is_fault(self) -> Bool {
  match @event {
    :held(_) | :erased(_) | :ended(_) | :dropped(_) | :stopping | :clock_set(_) => false
    :dead_air(_, _) => false
    :confirmed(sent) => is_late(sent, @time)
    :refused(sent) if sent.command is :fade(_) => false  // The item may have ended during its fade.
    :refused(sent) => not sent.gets_another_try(@time)
    :cut(_) | :player_lost | :unanswered(_) => true
    :skipped(item) | :abandoned(item) => item.role is not :probe
    :lost_to_clocks(_) => not @event.is_drop()
  }
}

fn is_late(sent: Sent, confirmed: Moment) -> Bool {
  sent.command is :start(_) and sent.item.role is :fixed(window) and confirmed > window.closes
}

// A fault is in capitals.
pub fn Entry.line(self, local: Zone) -> Text {
  (what, subject, detail) = @columns(local)
  label = if @is_fault() { what.upper_ascii() } else { what }
  copy "{clock(@time, local)}  {label.pad_end(9)} {subject.pad_end(16)} {detail}".trim_end()
}

fn Entry.columns(self, local: Zone) -> (Text, Text, Text) {
  match @event {
    :held(command) => ("holding", command.line(), "")
    :erased(command) => ("erased", command.line(), "")
    :confirmed(sent) => {
      what = if is_late(sent, @time) { "late" } else { sent.command.verb().past }
      (
        what,
        sent.item.name,
        "{@against(sent.planned, local)}, took {seconds(@time - sent.entered)}",
      )
    }
    :refused(sent) => ("refused", sent.command.line(), "")
    :ended(played) => ("ended", played.item.name, @against(played.expected_end(), local))
    :cut(played) => ("cut", played.item.name, @against(played.expected_end(), local))
    :dropped(item) => ("dropped", item.name, why_left_out(item, local))
    :skipped(item) => ("skipped", item.name, why_left_out(item, local))
    :lost_to_clocks(item) => {
      what = if @event.is_drop() { "dropped" } else { "skipped" }
      (what, item.name, "no time for it, as the clocks go forward")
    }
    :player_lost => ("lost", "the player", "it has ended, hung or been stopped")
    :unanswered(sent) => ("no reply", sent.command.line(), "planned {clock(sent.planned, local)}")
    :stopping => ("stopping", "after this item", "a second signal cuts it off")
    :abandoned(item) => ("abandoned", item.name, "")
    :clock_set(jump) => ("clock", "set by {signed(jump)}", "")
    :dead_air(next, lasted) => ("dead air", "before {next}", seconds(lasted))
  }
}

fn Entry.against(self, planned: Moment, local: Zone) -> Text {
  "planned {clock(planned, local)} ({signed(@time - planned)})"
}

fn why_left_out(item: Item, local: Zone) -> Text {
  match item.role {
    :fixed(window) =>
      "planned {clock(window.at, local)}, can't start by {clock(window.closes, local)}"
    :required => "too late to end before the next fixed event"
    :optional(drop_order) => "optional {drop_order}"
    :probe => "no time to measure the player"
    :filler => panic("filler isn't in the running order")
  }
}

fn clock(moment: Moment, local: Zone) -> Text { local.format("%T%.3f", moment) }

fn seconds(span: Duration) -> Text { "{span.float_seconds().to_fixed(3)}s" }

fn signed(span: Duration) -> Text { "{if span < 0s { "-" } else { "+" }}{seconds(span.abs())}" }

pub fn heading(launch: Moment, local: Zone) -> Text {
  "Log of {local.format("%F, from %T %Z", launch)}"
}

pub type Tally {
  started: Int = 0,
  shortened: Int = 0,
  dropped: Int = 0,
  pub readonly faults: Int = 0,
  // How far from its time the least punctual fixed event started.
  worst: Duration? = none,
  filler: Duration = 0s,
  dead_air: Duration = 0s,
  // When the filler on the air started.
  filler_since: Moment? = none,
  // When the last item went off the air, until another starts.
  silent_since: Moment? = none,
}

pub fn Tally.new() -> Tally { Tally {} }

// Counts the entry and returns its line, after that of any dead air that it ends.
pub fn Tally.record(edit self, entry: Entry, local: Zone) -> Text {
  @count(entry)
  line = "{entry.line(local)}\n"
  silence = @follow_air(entry) else return line
  Entry { time: entry.time, event: silence }.line(local) + "\n" + line
}

// Returns the dead air that this entry ends. A probe is silent, so it neither begins nor ends any.
fn Tally.follow_air(edit self, entry: Entry) -> Event? {
  match entry.event {
    :confirmed(sent) if sent.command is :start(_) and sent.item.role is not :probe => {
      if sent.item.role is :filler { @filler_since = entry.time }
      silence = entry.time - (try @silent_since.take())
      if silence <= longest_pause { return none }

      // It's rounded as it's printed, so that the total is the sum of the lines.
      logged = Duration.from_ms((silence + 500us).ms())
      @dead_air += logged
      return :dead_air(sent.item.name, logged)
    }
    :confirmed(sent) if sent.command is :fade(_) => @fall_silent(sent.item, entry.time)
    :ended(played) | :cut(played) => @fall_silent(played.item, entry.time)
    :clock_set(jump) => {
      @filler_since = @filler_since.map(since => since + jump)
      @silent_since = @silent_since.map(since => since + jump)
    }
    else => {}
  }

  none
}

// A player may confirm the fade of an item that has already ended.
fn Tally.fall_silent(edit self, item: Item, time: Moment) {
  if @filler_since.take() is some(since) { @filler += time - since }
  if item.role is not :probe and @silent_since is none { @silent_since = time }
}

fn Tally.count(edit self, entry: Entry) {
  if entry.is_fault() { @faults += 1 }
  if entry.event.is_drop() { @dropped += 1 }
  :confirmed(sent) = entry.event else return
  if sent.item.role is :probe | :filler { return }
  match sent.command.verb() {
    :load => {}
    :fade => @shortened += 1
    :start => {
      @started += 1
      error = entry.time - (sent.item.window() else return).at
      if error.abs() >= (@worst else 0s).abs() { @worst = error }
    }
  }
}

pub fn Tally.line(self) -> Text {
  faults = @faults.with_noun("fault", "faults")
  var summary = "{@started} started, {@shortened} shortened, {@dropped} dropped, {faults}."
  if @worst is some(worst) { summary.add(" Least punctual fixed start: {signed(worst)}.") }
  if @filler > 0s { summary.add(" Filler: {seconds(@filler)}.") }
  if @dead_air > 0s { summary.add(" Dead air: {seconds(@dead_air)}.") }
  summary
}
