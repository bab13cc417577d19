// The operator makes each move, and keeps track of the player's replies. It's given the time and
// returns keys, so the same code runs a real terminal and a rehearsal.
import ./decide { OnAir, Sent, Studio }
import ./delays { Delays, Elapsed }
import ./forecast
import ./journal { Event }
import ./keyboard { Keyboard, Keys }
import ./plan
import ./probes
import ./protocol { Command, Name, Reply, Verb }
import ./schedule { Item }

pub type Operator { studio: Studio, keys: Keyboard = Keyboard.new() }
  // Filler is never in the running order, so it can't be dropped, skipped or abandoned.
  claim every item in @studio.waiting { item.role is not :filler }
  claim every item in @studio.fillers { item.role is :filler }
  // Only optional items before the next fixed event have the allowance, and they're dropped last.
  claim plan.has_allowance_in_place(@studio.waiting)
  // The same goes for the items that a fade is for.
  claim if @studio.unanswered is some(sent) and not @studio.waiting.is_empty() {
    plan.are_dropped_last(@studio.waiting, sent.makes_room_for)
  }
  // Until it's answered, they stay at the positions that were noted, unless they're all abandoned.
  claim every method {
    if (old @studio).unanswered is some(sent)
        and not sent.makes_room_for.is_empty()
        and @studio.unanswered is some(still) {
      still.makes_room_for == sent.makes_room_for
        and (@studio.waiting == (old @studio).waiting or @studio.waiting.is_empty())
    }
  }
  // Winding down leaves nothing waiting, and is never undone.
  claim if @studio.is_stopping { @studio.waiting.is_empty() }
  claim every method {
    if (old @studio).is_stopping { @studio.is_stopping }
  }

pub fn Operator.new(items: [Item]) -> Operator {
  require items.all(item => not item.has_allowance)
  claim not result.studio.is_stopping

  Operator { studio: Studio.new(items) }
}

// When to take the next step. A wait also ends when the player says something.
pub type Next = at_once | wait(until: Moment?) | finished

pub data Step { keys: Keys, events: List<Event>, next: Next }

// Makes one move. Press its keys at once, and read the clock again before the next.
//
// The claims are under the headings of README.md's list of what's proved. Those about replies are
// on `hear`. The player is idle when it has answered every command.
pub fn Operator.step(edit self, now: Moment) -> Step {
  spec found = old @studio
  spec line = old @keys.held
  spec sent_now = keyboard.submitted(line, result.keys)

  // The player is idle, and no probe's fade has to go first.
  spec is_free = found.unanswered is none and not found.can_time_a_fade(now)

  // ---- The keys and the air ----

  // A command typed in advance is erased before any other is sent, and none is left at the end.
  claim not keyboard.garbles(line, result.keys)
  claim @keys.held == keyboard.left_on_line(line, result.keys)
  claim if result.next is :finished { @keys.held is none }

  // Only one command is out at a time.
  claim if result.keys.enters { found.unanswered is none }

  // Nothing is loaded while it's the one that's cued, or started unless it is.
  claim match sent_now {
    some(:load(name, length)) => @studio.unanswered is some(sent)
      and (name, length) == (sent.item.name, sent.item.length)
      and found.cued != sent_now
      and @studio.cued is none
    some(:start(name)) => @studio.unanswered is some(sent)
      and name == sent.item.name
      and found.cued == :load(name, sent.item.length)
      and @studio.cued is none
    else => @studio.cued == found.cued
  }

  // Nothing is started over an item, or outside its window.
  claim if sent_now is some(:start(name)) {
    is_silent(found)
      and (is_for_filler(sent_now, @studio) or is_next_and_in_window(found, name, now))
  }

  // A protected item is never faded, and any other has had the time that it was promised.
  claim if sent_now is some(:fade(name)) {
    found.on_air is some(playing)
      and playing.item.name == name
      and playing.item.shorten_to is some(promised)
      and now >= playing.since + promised
  }

  // ---- Fixed events ----

  // A fixed event that's loaded gets its Enter as soon as it's due and the air is clear.
  claim if found.waiting.first() is some(next)
      and next.role is :fixed(_)
      and found.cued == :load(next.name, next.length)
      and is_silent(found)
      and is_next_and_in_window(found, next.name, now) {
    sent_now == :start(next.name) and starts_item(sent_now, @studio)
  }

  // A fixed event whose window has closed is skipped and reported.
  claim if found.waiting.first() is some(next)
      and next.role is :fixed(window)
      and now > window.closes {
    result.events == [:skipped(next)] and not result.keys.enters
  }

  // It's never skipped while the typical delay would still land it inside its window.
  claim if result.events is [:skipped(item)] and item.role is :fixed(window) {
    now > window.closes - found.delays.start.typical
  }

  // An unready event isn't loaded until a minute before its time.
  claim if found.awaits_reload(now) and sent_now is some(:load(_, _)) {
    is_for_filler(sent_now, @studio)
  }

  // The operator doesn't wait past that moment, unless there's time for another filler first.
  claim if result.next is :wait(until)
      and found.unanswered is none
      and found.awaits_reload(now)
      and found.waiting.first() is some(next)
      and found.cued != :load(next.name, next.length)
      and found.forecast(now) is some(ahead)
      and not found.is_filler_next(now, ahead) {
    until is some(alarm) and alarm.micros() <= ahead.at - 60_000_000
  }

  // ---- Drops and skips ----

  // Nothing gives way unless a fixed event is waiting, and only that event while a command is out.
  claim if result.events is [:skipped(gone) | :dropped(gone)] {
    found.waiting.any(item => item.role is :fixed(_))
      and (found.unanswered is none or gone.role is :fixed(_))
      and not result.keys.enters
  }

  // A required item is skipped if and only if it would cost the next fixed event its window.
  claim if found.waiting.first() is some(next)
      and next.role is :required
      and is_free
      and found.forecast(now) is some(ahead) {
    (result.events == [:skipped(next)]) == not ahead.is_in_window(next, ahead.ready)
  }

  // An item is dropped if and only if the next one is optional and doesn't fit.
  claim if is_free and found.forecast(now) is some(ahead) {
    (result.events is [:dropped(_)])
      == (found.waiting[0].role is :optional(_) and not ahead.fits(0))
  }

  // Keeping the dropped item would have made the fixed event late, or used up a narrow window's
  // margin. If it had the allowance, the event would have been over 2 s late, or an item outside
  // its window.
  claim if result.events is [:dropped(item)] and found.forecast(now) is some(ahead) {
    every index in 0..found.waiting.size {
      if plan.is_first_to_drop(found.waiting, index) {
        not ahead.is_on_time(ahead.lineup_with(index))
          and not (item.has_allowance and ahead.is_within_allowance(ahead.lineup_with(index)))
      }
    }
  } by {
    if found.forecast(now) is some(ahead) { plan.first_to_drop_does_not_fit(found.waiting, ahead) }
  }

  // Whatever the forecast says, nothing without a fixed time is started that has to stay on the air
  // past the next fixed event's window, and nothing optional that has to stay 2 s past its time.
  claim if starts_item(sent_now, @studio)
      and found.waiting[0].role is not :fixed(_)
      and found.forecast(now) is some(ahead) {
    ahead.can_be_over(found.waiting[0], now)
  }

  // Starting such an item typically costs no fixed event its window, however far ahead that is.
  claim if starts_item(sent_now, @studio)
      and found.waiting[0].role is not :fixed(_)
      and found.forecast(now) is not none {
    start = now.micros() + forecast.delay(found.delays.start, :typical)
    next_start = start + forecast.needs(found.waiting[0], found.delays, :typical)
    forecast.events_kept(found.waiting, next_start, found.delays)
      == forecast.events_kept(found.waiting, start, found.delays)
  } by {
    decide.window_spares_events(found, now)
  }

  // ---- Fades ----

  // Until the operator winds down, an item is faded only for a fixed event, no sooner than that
  // needs, and only if the fade helps or the item has run over.
  claim if sent_now is some(:fade(_))
      and not found.is_stopping
      and found.on_air is some(playing)
      and playing.item.role is not :probe | :filler {
    found.waiting.any(item => item.role is :fixed(_))
      and if found.forecast_after_fade(now) is some(after) {
        playing.item.shorten_to is some(promised)
          and now.micros() >= playing.fade_time(promised, after)
          and (playing.needs_fade(now.micros(), after) or now > playing.since + playing.item.length)
      }
  }

  // The player is busy for the whole of a fade, even if the item ends first. So a fade that would
  // typically outlast the item never outlasts the event's window too.
  claim if sent_now is some(:fade(_))
      and found.on_air is some(playing)
      and playing.item.role is not :probe | :filler
      and found.forecast_after_fade(now) is some(after) {
    after.is_event_open() or after.ready < (playing.since + playing.item.length).micros()
  }

  // With the player idle, the operator doesn't wait past the time of a fade that's needed. With a
  // load to come, the forecast doesn't show that `now` is in the calendar.
  claim if result.next is :wait(until)
      and found.unanswered is none
      and found.on_air is some(playing)
      and playing.item.role is not :filler
      and playing.item.shorten_to is some(promised)
      and found.forecast(now) is some(ahead)
      and (not found.awaits_reload(now) or now.micros() >= -forecast.calendar_limit)
      and playing.needs_fade(max(now.micros(), playing.fade_time(promised, ahead)), ahead) {
    until is some(alarm) and now < alarm and alarm.micros() <= playing.fade_time(promised, ahead)
  }

  // Nor does it for an item that has run 100ms over, while a fade can still save the event.
  claim if result.next is :wait(until)
      and found.unanswered is none
      and found.on_air is some(playing)
      and playing.item.role is not :filler
      and playing.item.shorten_to is some(promised)
      and now >= playing.since + playing.item.length + 100ms
      and found.forecast_after_fade(now) is some(after)
      and after.is_event_open() {
    until is some(alarm) and now < alarm and alarm.micros() <= playing.fade_time(promised, after)
  }

  // ---- The allowance ----

  // A fade is for just the optional items that will fit after it, and a probe's or a filler's is
  // for none.
  claim if sent_now is some(:fade(_)) and found.forecast_after_fade(now) is some(after) {
    @studio.unanswered is some(sent) and every index in 0..found.waiting.size {
      sent.makes_room_for.has(index)
        == (after.fits(index) and found.on_air?.item.role is not some(:probe | :filler))
    }
  }

  // Starting an optional item costs no other its window, and the event no more than the allowance.
  claim if starts_item(sent_now, @studio)
      and found.waiting[0].role is :optional(_)
      and found.forecast(now) is some(ahead) {
    ahead.keeps_windows(ahead.lineup_with(0))
      and ahead.lateness(ahead.lineup_with(0))
        <= if found.waiting[0].has_allowance { 2_000_000 } else { 0 }
  }

  // ---- Probes ----

  // A probe's fade is sent as soon as the player is idle. Nothing is loaded or judged before it.
  claim if found.can_time_a_fade(now) and found.unanswered is none {
    sent_now is some(:fade(_)) or (result.events is [:skipped(item)] and item.role is :fixed(_))
  }

  // A probe is left out if and only if a required item or a fixed event needs the time, and would
  // play without it.
  claim if found.waiting.first() is some(next)
      and next.role is :probe
      and is_free
      and found.forecast(now) is not none
      and found.forecast_without_probes(now) is some(ahead) {
    (result.events == [:skipped(next)])
      == not (ahead.has_time_for(next, found.unhurried_enter(next, now))
        or found.misses_event(ahead))
  }

  // It's put off only behind an event that's typically missed.
  claim if result.next is :at_once
      and not result.keys.enters
      and result.events.is_empty()
      and found.forecast_without_probes(now) is some(ahead) {
    found.misses_event(ahead)
  }

  // ---- Lead-ins and filler ----

  // A lead-in isn't started while there's time to spare.
  claim if starts_item(sent_now, @studio)
      and found.waiting[0].role is :required
      and found.waiting[0].leads_in
      and found.forecast(now) is some(ahead) {
    now.micros() >= ahead.spare_until()
  }

  // A filler is loaded or started only in its turn, and only before a fixed event or a lead-in.
  claim if is_for_filler(sent_now, @studio) and sent_now is not some(:fade(_)) {
    found.awaits_its_time() and found.fillers.first() == @studio.unanswered?.item
  }

  // It's the filler that's loaded or started if and only if there's time for it.
  claim if sent_now is some(:load(_, _) | :start(_)) and found.forecast(now) is some(ahead) {
    is_for_filler(sent_now, @studio) == found.is_filler_next(now, ahead)
  }

  // Whatever counts as spare time, a filler is started only if a typical player could then load
  // what follows, fade the filler, play the lead-ins whole and still start the event on time.
  claim if sent_now is some(:start(_))
      and is_for_filler(sent_now, @studio)
      and found.forecast(now) is some(ahead) {
    ahead.is_on_time_after_filler(now)
  } by {
    // It's started only if there's time for it, and that leaves more room than a typical player
    // needs.
    if found.forecast(now) is some(ahead) { forecast.filler_leaves_time(ahead, now) }
  }

  // A turn is used by being started.
  claim @studio.fillers
    == if is_for_filler(sent_now, @studio) and sent_now is some(:start(_)) {
      found.fillers[1..]
    } else {
      found.fillers
    }

  // While there's something to wait for, a filler is faded no sooner than a slow player would need.
  claim if sent_now is some(:fade(_))
      and found.on_air?.item.role == :filler
      and found.awaits_its_time()
      and found.forecast(now) is some(ahead) {
    now.micros() >= ahead.filler_fade()
  }

  // With the player idle, it's never left on the air after that, or with nothing to wait for,
  // whenever it should end by itself.
  claim if result.next is :wait(until)
      and found.unanswered is none
      and found.on_air is some(playing)
      and playing.item.role is :filler
      and playing.item.shorten_to == 0s
      and now >= playing.since {
    found.awaits_its_time()
      and if found.forecast(now) is some(ahead) {
        until is some(alarm) and now < alarm and alarm.micros() <= ahead.filler_fade()
      }
  }

  // ---- Waiting ----

  // The operator never leaves the player idle while the next item or filler needs loading, unless
  // that's an unready event.
  claim if result.next is :wait(_)
      and found.unanswered is none
      and found.waiting.first() is some(next) {
    needs_no_load = found.cued == :load(next.name, next.length) or found.awaits_reload(now)
    is_filler_loaded =
      found.fillers.first() is some(filler) and found.cued == :load(filler.name, filler.length)
    match found.forecast(now) {
      some(ahead) => if found.is_filler_next(now, ahead) { is_filler_loaded } else { needs_no_load }
      none => needs_no_load or (is_filler_loaded and found.awaits_its_time())
    }
  }

  // It waits in silence only for a fixed event or a lead-in that isn't due, and only if there's no
  // time for a filler. It asks to be woken for that Enter, or for the load of an unready event.
  claim if result.next is :wait(until)
      and is_silent(found)
      and found.waiting.first() is some(next) {
    until is some(alarm)
      and now < alarm
      and (if found.cued != :load(next.name, next.length) {
        found.awaits_reload(now) and next.role is :fixed(window) and alarm <= window.at - 1m
      } else if next.role is :fixed(window) {
        alarm == window.at - found.delays.start.typical
      } else {
        next.leads_in
      })
      and if found.forecast(now) is some(ahead) {
        not found.is_filler_next(now, ahead)
          and (next.role is :fixed(_) or alarm.micros() == ahead.spare_until())
      }
  }

  // A step that asks for another at once has done something, so the operator can't spin.
  claim if result.next is :at_once {
    result.keys.enters
      or result.events is [:dropped(_) | :skipped(_) | :player_lost, ..]
      or puts_off_probe(found.waiting, @studio.waiting)
  }

  // ---- Winding down ----

  // Once the operator has wound down, nothing more is loaded or started.
  claim if found.is_stopping { sent_now is none | some(:fade(_)) }

  // With the player idle, it then fades what's on the air as soon as that has had its promised
  // time.
  claim if found.is_stopping
      and found.unanswered is none
      and found.on_air is some(playing)
      and playing.item.shorten_to is some(promised) {
    if now >= playing.since + promised {
      sent_now == :fade(playing.item.name)
    } else {
      result.next is :wait(some(alarm)) and alarm <= playing.since + promised
    }
  }

  // It finishes as soon as the player is silent and idle.
  claim if found.is_stopping and is_silent(found) { result.next is :finished }

  // A step winds down only by losing the player.
  claim @studio.is_stopping == (found.is_stopping or result.events is [:player_lost, ..])

  // ---- Nothing is forgotten ----

  // An item leaves the list only by being started, skipped, or dropped in its stated order. Only a
  // probe changes its place.
  claim match result.events {
    [:dropped(item)] => any index in 0..found.waiting.size {
      plan.is_first_to_drop(found.waiting, index)
        and item == found.waiting[index]
        and @studio.waiting == found.waiting[..index] + found.waiting[index + 1..]
    }
    [:skipped(item)] => item.role is not :optional(_) and found.waiting == [item] + @studio.waiting
    [:player_lost, ..] => has_hung(found, now)
      and reports_loss(result.events, found)
      and is_silent(@studio)
      and @studio.waiting.is_empty()
    else => result.events.all(event => event is :held(_) | :erased(_))
      and if starts_item(sent_now, @studio) {
        @studio.waiting == found.waiting[1..]
      } else if result.next is :at_once and not result.keys.enters {
        puts_off_probe(found.waiting, @studio.waiting)
      } else {
        @studio.waiting == found.waiting
      }
  }

  // The operator forgets neither what it has sent nor what's playing.
  claim if result.events is not [:player_lost, ..] {
    @studio.on_air == found.on_air and match sent_now {
      some(command) => @studio.unanswered is some(sent)
        and sent.command == command
        and sent.entered == now
        and (command is :fade(_)
          or is_for_filler(sent_now, @studio)
          or sent.item == found.waiting[0])
      none => @studio.unanswered == found.unanswered
    }
  }

  // A step learns nothing about the player, and doesn't change what counts as the first item.
  claim @studio.delays == found.delays and @studio.left_once_begun == found.left_once_begun
  claim @studio.unready == found.unready

  // The night is over only when nothing is playing, unanswered or waiting.
  claim if result.next is :finished { is_silent(found) and found.waiting.is_empty() }

  match @studio.next_move(now) {
    :wait(holding, until) => @hold(holding, :wait(until))
    :send(sent) => @send(sent)
    :drop(index) => report([:dropped(@studio.waiting.remove(index))])
    :skip => report([:skipped(@studio.waiting.remove(0))])
    :put_off(event_index) => {
      probe = @studio.waiting.remove(0)
      @studio.waiting.insert(event_index, probe)  // The event has just moved up by one.
      report([])
    }
    :give_up => report(@lose_player())
    :finish => @hold(none, :finished)
  }
}

spec fn is_silent(studio: Studio) -> Bool { studio.on_air is none and studio.unanswered is none }

// Whether the first item is a probe, and has moved to just behind the next fixed event.
spec fn puts_off_probe(before: [Item], after: [Item]) -> Bool {
  before.find_where(item => item.role is :fixed(_)) is some(event)
    and before[0].role is :probe
    and after == before[1..event + 1] + [before[0]] + before[event + 1..]
}

// `after` is the studio as the step that sent this command left it.
spec fn is_for_filler(command: Command?, after: Studio) -> Bool {
  command is not none and after.unanswered?.item.role == :filler
}

// Whether the command starts the next item of the running order.
spec fn starts_item(command: Command?, after: Studio) -> Bool {
  command is some(:start(_)) and not is_for_filler(command, after)
}

// With the typical delay, a fixed event that's entered now starts neither early nor too late.
spec fn is_next_and_in_window(studio: Studio, name: Name, now: Moment) -> Bool {
  lead = studio.delays.start.typical
  studio.waiting.first() is some(next)
    and next.name == name
    and if next.role is :fixed(window) {
      window.at - lead <= now <= window.closes - lead
    } else {
      true
    }
}

spec fn has_hung(studio: Studio, now: Moment) -> Bool {
  studio.unanswered is some(sent)
    and now >= sent.entered + 1m
    and if studio.on_air is some(playing) {
      now >= playing.since + playing.item.length + 1m
    } else {
      true
    }
}

fn Operator.hold(edit self, wanted: Command?, next: Next) -> Step {
  before = @keys.held
  keys = @keys.hold(wanted)
  var events = erasure(before, keys)
  if keys.types is some(command) { events.push(:held(command)) }
  Step { keys, events, next }
}

fn Operator.send(edit self, sent: Sent) -> Step {
  proved require @studio.unanswered is none
  proved require sent.command is :fade(_) or sent.makes_room_for.is_empty()
  proved require plan.are_dropped_last(@studio.waiting, sent.makes_room_for)

  before = @keys.held
  keys = @keys.send(sent.command)
  @studio.unanswered = sent
  if sent.command is not :fade(_) { @studio.cued = none }
  if sent.command is :start(_) {
    if sent.item.role is :filler { @studio.fillers.remove(0) } else { @studio.waiting.remove(0) }
  }

  Step { keys, events: erasure(before, keys), next: :at_once }
}

fn erasure(held: Command?, keys: Keys) -> List<Event> {
  if keys.erases and held is some(command) { [:erased(command)] } else { [] }
}

fn report(take events: List<Event>) -> Step {
  Step { keys: Keys.nothing(), events, next: :at_once }
}

// Takes in what the player said. A reply that answers nothing is ignored.
pub fn Operator.hear(edit self, reply: Reply, now: Moment) -> Event? {
  spec found = old @studio

  // The air counts as clear only when the player has said that the item is over.
  claim if found.on_air is some(playing) and @studio.on_air is none {
    reply == :ended(playing.item.name)
      or reply == :cut(playing.item.name)
      or (reply is :done(:fade, name) and found.unanswered?.command == :fade(name))
  }

  // A start is unanswered until it's refused or its item is on the air.
  claim if found.unanswered is some(sent) and sent.command is :start(_) {
    @studio.unanswered == sent
      or reply is :refused
      or @studio.on_air == OnAir { item: sent.item, since: now }
  }

  // A reply is reported if it ends the item on the air or answers the command that's out. Any other
  // changes nothing.
  claim result == meaning(reply, found)
  claim if result is none { @studio == found }
  claim @keys == old @keys and @studio.is_stopping == found.is_stopping
  claim @studio.unanswered
    == if result is some(:confirmed(_) | :refused(_)) { none } else { found.unanswered }

  // The playing item keeps its starting time and its terms, except that a refused fade protects it.
  claim match result {
    some(:ended(_) | :cut(_)) => @studio.on_air is none
    some(:confirmed(sent)) if sent.command is :fade(_) => @studio.on_air is none
    some(:confirmed(sent)) if sent.command is :start(_) => @studio.on_air
      == OnAir { item: sent.item, since: now }
    some(:refused(sent))
      if sent.command is :fade(_) and found.on_air is some(playing) => @studio.on_air
        == OnAir { ..playing, item: Item { ..playing.item, shorten_to: none } }
    else => @studio.on_air == found.on_air
  }

  // A fixed event is noted as unready just when its load is refused over a minute before its time.
  claim match result {
    some(:refused(sent)) if is_early_load(sent, now) => @studio.unready == sent.item
    else => @studio.unready == found.unready
  }

  // The waiting items keep their order and their terms. Only one whose load is refused for good
  // leaves, only a confirmed fade gives the allowance, and only a probe's refused fade protects the
  // probes.
  claim match result {
    some(:refused(sent)) if is_early_load(sent, now) => @studio.waiting == found.waiting
    some(:refused(sent)) if sent.command is :load(_, _) and found.waiting.first() == sent.item =>
      @studio.waiting == found.waiting[1..]
    some(:confirmed(sent)) if sent.command is :fade(_) =>
      adds_allowance(found.waiting, @studio.waiting, sent.makes_room_for)
    some(:refused(sent)) if sent.command is :fade(_) and sent.item.role is :probe =>
      probes.protects_probes(found.waiting, @studio.waiting)
    else => @studio.waiting == found.waiting
  }

  // No reply lets what follows a fixed event move up more than a minute before that event's time.
  claim every index, item in found.waiting {
    if item.role is :fixed(window) and now < window.at - 1m {
      @studio.waiting.size >= found.waiting.size - index
    }
  }

  // A filler that has started goes to the back. One that won't load or start is left out, and so
  // are all of them once the player won't fade what's playing.
  claim match result {
    some(:confirmed(sent)) if sent.command is :start(_) and sent.item.role is :filler =>
      @studio.fillers == found.fillers + [sent.item]
    some(:refused(sent)) if sent.command is :load(_, _) and found.fillers.first() == sent.item =>
      @studio.fillers == found.fillers[1..]
    some(:refused(sent)) if sent.command is :fade(_) and found.on_air is not none =>
      @studio.fillers.is_empty()
    else => @studio.fillers == found.fillers
  }

  // Each confirmed command is timed from its Enter, and nothing else changes the learned delays.
  claim match result {
    some(:confirmed(sent)) => now >= sent.entered
      and @studio.delays == after_learning(found.delays, sent.command.verb(), now - sent.entered)
    else => @studio.delays == found.delays
  }

  // An item counts as loaded from when the player says so.
  claim match result {
    some(:confirmed(sent)) if sent.command is :load(_, _) => @studio.cued == sent.command
    else => @studio.cued == found.cued
  }

  match reply {
    :ended(name) if @studio.on_air?.item.name == name => :ended(try @studio.on_air.take())
    :cut(name) if @studio.on_air?.item.name == name => :cut(try @studio.on_air.take())
    :done(verb, name) => {
      sent = try @studio.unanswered
      if sent.command.verb() != verb or sent.command.item() != name { return none }
      @studio.unanswered = none
      @studio.delays.learn(verb, now - sent.entered)
      match verb {
        :load => @studio.cued = sent.command
        :start => {
          @studio.on_air = OnAir { item: sent.item, since: now }
          if sent.item.role is :filler { @studio.fillers.push(sent.item) }
        }
        :fade => {
          @studio.on_air = none
          grant_allowance(edit @studio.waiting, sent.makes_room_for)
        }
      }

      :confirmed(sent)
    }
    :refused => {
      sent = try @studio.unanswered.take()
      @accept_refusal(sent, now)
      :refused(sent)
    }
    :ready | :ended(_) | :cut(_) => none
  }
}

spec fn meaning(reply: Reply, studio: Studio) -> Event? {
  if studio.on_air is some(playing) {
    if reply == :ended(playing.item.name) { return :ended(playing) }
    if reply == :cut(playing.item.name) { return :cut(playing) }
  }

  sent = studio.unanswered else return none
  if reply is :refused { return :refused(sent) }
  is_done = match sent.command {
    :load(name, _) => reply == :done(:load, name)
    :start(name) => reply == :done(:start, name)
    :fade(name) => reply == :done(:fade, name)
  }

  if is_done { :confirmed(sent) } else { none }
}

spec fn is_early_load(sent: Sent, now: Moment) -> Bool {
  sent.command is :load(_, _) and sent.item.role is :fixed(window) and now < window.at - 1m
}

// A claim can't call a method that edits.
fn after_learning(take known: Delays, verb: Verb, took: Elapsed) -> Delays {
  known.learn(verb, took)
  known
}

// The lists are the same, except that in `after` the items at `positions` have the allowance.
spec fn adds_allowance(before: [Item], after: [Item], positions: [Int]) -> Bool {
  after.size == before.size and every index, item in before {
    after[index] == Item { ..item, has_allowance: item.has_allowance or positions.has(index) }
  }
}

fn grant_allowance(edit waiting: [Item], positions: [Int]) {
  claim adds_allowance(old waiting, waiting, positions)

  if waiting.is_empty() { return }  // The operator wound down during the fade.
  for index in positions { waiting[index].has_allowance = true }
}

// A command that was refused isn't tried again, unless it's an early load of a fixed event.
fn Operator.accept_refusal(edit self, sent: Sent, now: Moment) {
  proved require @studio.unanswered is none

  match sent.command.verb() {
    :load if sent.gets_another_try(now) => @studio.unready = sent.item
    :load => {
      if @studio.waiting.first() == sent.item { @studio.waiting.remove(0) }
      if @studio.fillers.first() == sent.item { @studio.fillers.remove(0) }
    }
    :start => {}  // The item left its list at its Enter.
    :fade => {
      if edit @studio.on_air is some(playing) {
        playing.item.shorten_to = none
        @studio.fillers.clear()  // Filler that couldn't be faded would play over the news.
      }

      if sent.item.role is :probe { probes.protect(edit @studio.waiting) }
    }
  }
}

// Starts nothing more. The item on the air is faded once it has had the time that it was promised,
// and a protected one plays to its end.
pub fn Operator.wind_down(edit self) -> List<Event> {
  // Each waiting item is reported, once and in order, and nothing else is forgotten.
  claim result == abandoned(old @studio.waiting)
  claim @studio == Studio { ..old @studio, waiting: [], is_stopping: true } and @keys == old @keys

  events = @studio.waiting.map(item => Event.abandoned(item))
  @studio.waiting.clear()
  @studio.is_stopping = true
  events
}

spec fn abandoned(items: [Item]) -> [Event] { items.map(item => Event.abandoned(item)) }

// Accounts for everything that was left when the player ended or hung.
pub fn Operator.lose_player(edit self) -> List<Event> {
  claim reports_loss(result, old @studio)
  claim is_silent(@studio) and @studio.waiting.is_empty() and @keys == old @keys
  claim @studio.is_stopping

  var events: List<Event> = [:player_lost]
  if @studio.on_air.take() is some(playing) { events.push(:cut(playing)) }
  if @studio.unanswered.take() is some(sent) { events.push(:unanswered(sent)) }
  events + @wind_down()
}

// An item whose start is unanswered has left the list, so that command is reported for it.
spec fn reports_loss(events: [Event], studio: Studio) -> Bool {
  cut: [Event] = if studio.on_air is some(playing) { [:cut(playing)] } else { [] }
  unanswered: [Event] = if studio.unanswered is some(sent) { [:unanswered(sent)] } else { [] }
  events == [Event.player_lost] + cut + unanswered + abandoned(studio.waiting)
}

// The wall clock has jumped. Fixed events stay where they are on it, and what's being timed moves.
pub fn Operator.follow_clock(edit self, jump: Duration) -> Event {
  spec found = old @studio

  // The jump doesn't count as time that an item has played, or that a command has taken.
  claim match found.on_air {
    some(playing) => @studio.on_air == OnAir { item: playing.item, since: playing.since + jump }
    none => @studio.on_air is none
  }

  claim match found.unanswered {
    some(sent) => @studio.unanswered is some(moved)
      and moved == Sent { ..sent, entered: sent.entered + jump, planned: moved.planned }
    none => @studio.unanswered is none
  }

  // Nothing else changes, and the jump is reported.
  claim @studio == Studio { ..found, on_air: @studio.on_air, unanswered: @studio.unanswered }
  claim @keys == old @keys and result == :clock_set(jump)

  if edit @studio.on_air is some(playing) { playing.since += jump }
  if edit @studio.unanswered is some(sent) {
    sent.entered += jump
    if not (sent.command is :start(_) and sent.item.role is :fixed(_)) { sent.planned += jump }
  }

  :clock_set(jump)
}
