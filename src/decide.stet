// Chooses the operator's next move, from what the player has confirmed so far.
import ./delays { Delays }
import ./forecast { Forecast, delay }
import ./plan
import ./probes
import ./protocol { Command, patience }
import ./schedule { Item }

// How often the plan is made again while an item runs over its stated length.
const overrun_check = 100ms

// Filler isn't started for less time on the air than this, before its fade's Enter.
const shortest_turn = 5s

// A fixed event that the player won't load sooner is loaded again this long before its time.
const reload_lead = 1m

pub data OnAir { item: Item, since: Moment }

pub fn OnAir.expected_end(self) -> Moment { @since + @item.length }

// A command that has had its Enter, and should take effect at `planned`.
pub data Sent {
  command: Command,
  item: Item,
  entered: Moment,
  planned: Moment,
  // The optional items that a fade is for, by their positions among the waiting ones.
  makes_room_for: List<Int> = [],
}

// Whether the command is sent again, if it's refused at this time.
pub fn Sent.gets_another_try(self, refused: Moment) -> Bool {
  @command is :load(_, _) and coming_reload(@item, refused) is not none
}

// When this item gets a second load, if it's a fixed event and that time is still to come.
fn coming_reload(item: Item, now: Moment) -> Moment? {
  due = (try item.window()).at - reload_lead
  if now < due { due } else { none }
}

pub data Studio {
  waiting: List<Item>,
  // The fillers that may still be played, in the order of their turns.
  fillers: List<Item> = [],
  // How many are waiting once the schedule's first item has gone, with any probes before it.
  left_once_begun: Int = 0,
  delays: Delays = Delays.new(),
  on_air: OnAir? = none,
  // The latest load that the player confirmed, until that item is started.
  cued: Command? = none,
  // The latest fixed event whose load was refused in time for another try.
  unready: Item? = none,
  // Only one command is out at a time, so that each reply measures one delay.
  unanswered: Sent? = none,
  // The night has been called off, so the air is to be cleared as soon as that's permitted.
  is_stopping: Bool = false,
}

pub fn Studio.new(items: [Item]) -> Studio {
  waiting = items.filter(item => item.role is not :filler)
  fillers = items.filter(item => item.role is :filler)
  first = waiting.find_where(item => item.role is not :probe) else waiting.size
  Studio { waiting, fillers, left_once_begun: waiting.size - (first + 1) }
}

// The list only ever gets shorter, so its size tells this however the item left it.
fn Studio.is_first_item_waiting(self) -> Bool { @waiting.size > @left_once_begun }

fn Studio.is_loaded(self, item: Item) -> Bool { @cued == load_of(item) }

fn load_of(item: Item) -> Command { :load(item.name, item.length) }

// When this item will typically have been loaded.
fn Studio.loaded_at(self, item: Item, now: Moment) -> Moment {
  if @is_loaded(item) { now } else { now + @delays.load.typical }
}

// It's none if no fixed event is waiting, or the times are outside the calendar.
pub spec fn Studio.forecast(self, now: Moment) -> Forecast? {
  count = try @waiting.find_where(item => item.role is :fixed(_))
  :fixed(event) = @waiting[count].role else return none
  at = event.at.micros()
  closes = try forecast.latest_start(@waiting[count..], at, @delays)
  ahead = Forecast {
    items: @waiting[..count],
    at,
    closes,
    delays: @delays,
    ready: @soonest_enter(@load_done(@waiting[0], now)),
  }

  if ahead.is_in_calendar() { ahead } else { none }
}

// The same, if the item on the air is faded as soon as it may be. It's none for a protected one.
pub spec fn Studio.forecast_after_fade(self, now: Moment) -> Forecast? {
  playing = try @on_air
  enter = max(now, playing.since + (try playing.item.shorten_to))
  after = Forecast { ..try @forecast(now), ready: enter.micros() + delay(@delays.fade, :typical) }
  if after.is_in_calendar() { after } else { none }
}

// The same, if the probes are left out, so that whatever follows them has still to be loaded.
pub spec fn Studio.forecast_without_probes(self, now: Moment) -> Forecast? {
  Studio { ..self, cued: none }.forecast(now)
}

// Whether the next fixed event would typically miss even its written window, with nothing before
// it.
pub spec fn Studio.misses_event(self, ahead: Forecast) -> Bool {
  @waiting.get(ahead.items.size)?.role is some(:fixed(window))
    and ahead.ready + delay(@delays.start, :typical) > window.closes.micros()
}

// An item that's inside its window leaves every fixed event the window that it would have had.
pub proof fn window_spares_events(studio: Studio, now: Moment) {
  spec start = now.micros() + delay(studio.delays.start, :typical)
  claim if studio.forecast(now) is some(ahead)
      and ahead.is_in_window(studio.waiting[0], now.micros()) {
    next_start = start + forecast.needs(studio.waiting[0], studio.delays, :typical)
    forecast.events_kept(studio.waiting, next_start, studio.delays)
      == forecast.events_kept(studio.waiting, start, studio.delays)
  }

  ahead = studio.forecast(now) else return
  if not ahead.is_in_window(studio.waiting[0], now.micros()) { return }
  time = forecast.needs(studio.waiting[0], studio.delays, :typical)
  forecast.as_if_on_time(studio.waiting, ahead.items.size, ahead.at, start, studio.delays)
  forecast.as_if_on_time(studio.waiting, ahead.items.size, ahead.at, start + time, studio.delays)
}

// The Enter of a fade that, even if it's slow, clears the air in time, or as soon after that as the
// item's promised time allows.
pub spec fn OnAir.fade_time(self, promised: Duration, ahead: Forecast) -> Int {
  max((@since + promised).micros(), ahead.clear_by() - delay(ahead.delays.fade, :slow))
}

// Whether the item would end too late by itself, and a fade that's entered then would end it
// sooner.
pub spec fn OnAir.needs_fade(self, enter: Int, ahead: Forecast) -> Bool {
  (@since + @item.length).micros()
    > max(ahead.clear_by(), enter + delay(ahead.delays.fade, :typical))
}

// Whether a probe is on the air, and may be faded.
pub spec fn Studio.can_time_a_fade(self, now: Moment) -> Bool {
  @on_air is some(playing)
    and playing.item.role is :probe
    and playing.item.shorten_to is some(promised)
    and now >= playing.since + promised
}

// Whether any spare time goes before the next item.
pub spec fn Studio.awaits_its_time(self) -> Bool {
  @waiting.first() is some(next) and (next.role is :fixed(_) or next.leads_in)
}

// Whether the next item's load was refused, and it's too soon to try again.
pub spec fn Studio.awaits_reload(self, now: Moment) -> Bool {
  @waiting.first() is some(next)
    and @unready == next
    and next.role is :fixed(window)
    and now < window.at - 1m
}

// Whether a filler has its turn, once it's loaded and the item on the air has played whole.
pub spec fn Studio.is_filler_next(self, now: Moment, ahead: Forecast) -> Bool {
  filler = @fillers.first() else return false
  @waiting.size <= @left_once_begun
    and @awaits_its_time()
    and ahead.has_time_for_filler(@unhurried_enter(filler, now))
}

// When this item has typically been loaded.
spec fn Studio.load_done(self, item: Item, now: Moment) -> Int {
  is_loaded = @cued == :load(item.name, item.length)
  now.micros() + if is_loaded { 0 } else { delay(@delays.load, :typical) }
}

// When this item is loaded, and the one on the air has played whole.
pub spec fn Studio.unhurried_enter(self, item: Item, now: Moment) -> Int {
  loaded = @load_done(item, now)
  playing = @on_air else return loaded
  max(loaded, playing.since.micros() + playing.item.length.micros())
}

// The next item has to be loaded, and the one on the air has to end or be faded.
spec fn Studio.soonest_enter(self, loaded: Int) -> Int {
  playing = @on_air else return loaded
  ended = max(loaded, playing.since.micros() + playing.item.length.micros())
  promised = playing.item.shorten_to else return ended
  min(
    ended,
    max(loaded, playing.since.micros() + promised.micros()) + delay(@delays.fade, :typical),
  )
}

// A wait also ends when the player says something. `skip` and `put_off` are about the first waiting
// item, and `put_off` moves it to just behind the fixed event that's now at `event_index`.
pub type Move =
  | wait(holding: Command?, until: Moment?)
  | send(Sent)
  | drop(index: Int)
  | skip
  | put_off(event_index: Int)
  | give_up
  | finish

pub fn Studio.next_move(self, now: Moment) -> Move {
  proved require plan.has_allowance_in_place(@waiting)

  if @last_fixed_enter() is some(last) and now > last { return :skip }
  if @unanswered is some(sent) { return @await_reply(sent, now) }
  if @on_air is some(playing) and probes.is_fade_due(playing, now) { return @fade(playing, now) }

  next = @waiting.first() else return @clear_the_air(@on_air else return :finish, none, now)
  if next.role is :probe {
    if probes.give_way(self, next, now) is some(move) { return move }
  } else if not @has_room_for(next, now) {
    if next.role is not :optional(_) { return :skip }
    return :drop(plan.first_to_drop(@waiting) else panic("the next item is optional"))
  }

  @play(@filler_to_play(now) else next, now)
}

// Loads this item, and starts it once the air is clear and it's due.
fn Studio.play(self, item: Item, now: Moment) -> Move {
  if not @is_loaded(item) {
    if @unready == item and coming_reload(item, now) is some(due) { return @await_reload(due, now) }
    return :send(Sent {
      command: load_of(item),
      item,
      entered: now,
      planned: now + @delays.load.typical,
    })
  }

  // However well the delay is known, the player may be quicker this time. So a start waits for the
  // player to say that the air is clear.
  start = Command.start(item.name)
  if @on_air is some(playing) { return @clear_the_air(playing, start, now) }

  if @first_enter(item) is some(due) and now < due { return @wait(start, due) }
  :send(Sent {
    command: start,
    item,
    entered: now,
    planned: item.window()?.at else (now + @delays.start.typical),
  })
}

// Meanwhile, the item on the air gives way as usual.
fn Studio.await_reload(self, due: Moment, now: Moment) -> Move {
  playing = @on_air else return @wait(none, due)
  move = @clear_the_air(playing, none, now)
  if move is :wait(holding, some(until)) { :wait(holding, min(until, due)) } else { move }
}

// When the next item is due to have its Enter. It's none for one that just follows the last.
fn Studio.first_enter(self, next: Item) -> Moment? {
  match next.role {
    :fixed(window) => window.at - @delays.start.typical
    :required if next.leads_in => plan.next_block(@waiting, @delays)?.spare_until()
    else => none
  }
}

// The filler whose turn it is, if there's time for it after the item on the air. The player holds
// only one loaded item, so if that one runs over, this gives up while the next can still be loaded.
fn Studio.filler_to_play(self, now: Moment) -> Item? {
  claim if result is some(filler) { @fillers.first() == filler and @awaits_its_time() }
  claim if result is not none and @waiting[0].role is :fixed(window) {
    now < window.at - @delays.start.typical
  }

  claim if @forecast(now) is some(ahead) { (result is not none) == @is_filler_next(now, ahead) }

  filler = try @fillers.first()
  if @is_first_item_waiting() { return none }

  enter = @enter_without_fade(filler, now)
  turn = max(@delays.start.typical + shortest_turn, @delays.start.slow + @delays.load.slow)
  if (try @filler_fade_enter()) - enter >= turn { filler } else { none }
}

// Nothing is faded to make room for a filler or a probe.
pub fn Studio.enter_without_fade(self, item: Item, now: Moment) -> Moment {
  loaded = @loaded_at(item, now)
  max(loaded, @on_air?.expected_end() else loaded)
}

// When any filler has to have its fade entered. It's none if the next item leaves no spare time.
fn Studio.filler_fade_enter(self) -> Moment? {
  next = try @waiting.first()
  if next.role is not :fixed(_) and not next.leads_in { return none }
  (try plan.next_block(@waiting, @delays)).spare_until() - @delays.fade.slow
}

// Giving up ends the player, so whatever it's playing is first given time to finish.
fn Studio.await_reply(self, sent: Sent, now: Moment) -> Move {
  limit = max(sent.entered, @on_air?.expected_end() else sent.entered) + patience
  if now < limit { @wait(@cued_start(), limit) } else { :give_up }
}

// `start` is the command that's to follow, if there is one.
fn Studio.clear_the_air(self, playing: OnAir, start: Command?, now: Moment) -> Move {
  proved require @on_air == playing

  replan = @next_check(playing, now)
  due = @fade_enter(playing, now) else return @wait(start, replan)
  if now >= due { return @fade(playing, now) }

  will_end_first = playing.item.role is :filler and now <= playing.expected_end() <= due
  @wait(if will_end_first { start } else { :fade(playing.item.name) }, min(due, replan))
}

fn Studio.fade(self, playing: OnAir, now: Moment) -> Move {
  proved require @on_air == playing
  proved require playing.item.shorten_to is some(promised) and now >= playing.since + promised

  :send(Sent {
    command: :fade(playing.item.name),
    item: playing.item,
    entered: now,
    planned: now + @delays.fade.typical,
    makes_room_for: @fitting_after_fade(playing, now),
  })
}

// Before a lead-in, the checks keep in step with the expected end. Otherwise a load in place of a
// filler would shift them, and so could put off the lead-in's skip and the fixed event's load.
fn Studio.next_check(self, playing: OnAir, now: Moment) -> Moment {
  end = playing.expected_end()
  if now <= end or @waiting.first()?.leads_in != true { return max(end, now) + overrun_check }
  now + (overrun_check - 1us * ((now - end).micros() % overrun_check.micros()))
}

// The optional items that fit if this item is faded now. A probe or a filler gives up nothing for
// them.
fn Studio.fitting_after_fade(self, playing: OnAir, now: Moment) -> List<Int> {
  proved require @on_air == playing
  proved require playing.item.shorten_to is some(promised) and now >= playing.since + promised
  claim plan.are_dropped_last(@waiting, result)
  claim if plan.has_allowance_in_place(@waiting) and @forecast_after_fade(now) is some(after) {
    every index in 0..@waiting.size {
      result.has(index) == (after.fits(index) and playing.item.role is not :probe | :filler)
    }
  }

  if playing.item.role is :probe | :filler { return [] }
  block = plan.next_block(@waiting, @delays) else return []
  block.kept_optional(now + @delays.fade.typical)
}

// When to press Enter on a fade of this item. It's none if the item is protected, or no fade would
// help. Each item plays for as long as it can, so the ones nearest the event are shortened first.
// A probe has had its fade before this is asked.
fn Studio.fade_enter(self, playing: OnAir, now: Moment) -> Moment? {
  earliest = playing.since + (try playing.item.shorten_to)
  if @is_stopping { return earliest }

  // Filler is faded even if it should be about to end, since it may run over.
  if playing.item.role is :filler { return max(earliest, @filler_fade_enter() else earliest) }

  // The player is busy until `faded`, even if the item ends sooner.
  block = try plan.next_block(@waiting, @delays)
  faded = max(earliest, now) + @delays.fade.typical
  deadline = block.clear_by(faded)
  due = max(earliest, deadline - @delays.fade.slow)

  // An item that has run over may end at any moment, which is the event's only chance once a fade
  // would outlast its window.
  end = playing.expected_end()
  helps = if now >= end + overrun_check {
    faded <= block.last_event_enter()
  } else {
    end > max(deadline, max(due, now) + @delays.fade.typical)
  }

  if helps { due } else { none }
}

// A fixed event is only given up when its window has really gone, and not on a forecast.
fn Studio.has_room_for(self, next: Item, now: Moment) -> Bool {
  proved require @waiting.first() == next and plan.has_allowance_in_place(@waiting)
  proved require next.role is not :probe
  claim if next.role is :optional(_) and @forecast(now) is some(ahead) { result == ahead.fits(0) }
  claim if next.role is :required and @forecast(now) is some(ahead) {
    result == ahead.is_in_window(next, ahead.ready)
  }

  claim if result and next.role is not :fixed(_) and @forecast(now) is some(ahead) {
    ahead.can_be_over(next, now) and ahead.is_in_window(next, ahead.ready)
  } by {
    if @forecast(now) is some(ahead) { forecast.first_takes_its_time(ahead, ahead.lineup_with(0)) }
  }

  if next.role is :fixed(_) { return true }
  block = plan.next_block(@waiting, @delays) else return true
  ready = @ready_at(@loaded_at(next, now))
  ready <= block.last_enter(next) and block.kept(ready)[0]
}

// The soonest that another item could have its Enter, if it's loaded then.
pub fn Studio.ready_at(self, loaded: Moment) -> Moment {
  claim result.micros() == min(@soonest_enter(loaded.micros()), forecast.moment_limit)

  playing = @on_air else return loaded
  ended = max(loaded, playing.expected_end())
  shortest = playing.item.shorten_to else return ended
  min(ended, max(loaded, playing.since + shortest) + @delays.fade.typical)
}

// The command that starts the next item, once that has been loaded.
fn Studio.cued_start(self) -> Command? {
  next = try @waiting.first()
  if @is_loaded(next) { :start(next.name) } else { none }
}

// If the next item is a fixed event, the last Enter that would typically land inside its window.
fn Studio.last_fixed_enter(self) -> Moment? {
  window = try @waiting.first()?.window()
  window.closes - @delays.start.typical
}

// No wait outlasts a window, so a missed start is reported at once.
fn Studio.wait(self, holding: Command?, until: Moment?) -> Move {
  last = @last_fixed_enter() else return :wait(holding, until)
  missed = last + 1ms
  :wait(holding, min(until else missed, missed))
}
