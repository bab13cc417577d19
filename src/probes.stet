// A probe is a silent item that's played only to time the player, whose delays are guesses until
// then. It's loaded and started like any other item, but has these rules of its own:
//
// - Three wait at the front of the running order (`with_probes`).
// - Each is faded as soon as it has started, before anything else is loaded (`is_fade_due`). So
//   `plan.least_time` counts its fade and the next load one after the other.
// - It may cost an optional item its place, but gives way to a required item or a fixed event that
//   would play without it (`give_way`).
// - If the player refuses to fade one, the others play to their end (`protect`).
// - Its fade gives no allowance, and the log counts it as silence. Leaving it out isn't a fault.
import ./decide { Move, OnAir, Studio }
import ./plan
import ./schedule { Item }

// Enough for a median that one stall doesn't move.
const usual_count = 3

// Its length is the slowest fade that it can measure.
const silence = Item { name: "(silence)", length: 10s, role: :probe, shorten_to: 0s }

// The probes go first, apart from any hours that were already over at `launch`.
pub fn with_probes(items: [Item], launch: Moment, count: Size = usual_count) -> List<Item> {
  last_over = items.find_last_where(item => item.role is :fixed(window) and window.closes < launch)
  split = last_over.map(index => index + 1) else 0
  items[..split] + List.filled(count, silence) + items[split..]
}

// A probe's fade doesn't wait for the next load, since a slow one would leave too little to fade.
pub fn is_fade_due(playing: OnAir, now: Moment) -> Bool {
  playing.item.role is :probe
    and playing.item.shorten_to is some(promised)
    and now >= playing.since + promised
}

// What becomes of the next item, which is this probe, if there's no time to play it now. Leaving it
// out wouldn't save a fixed event that's already missed, so then it waits until after that.
pub fn give_way(studio: Studio, probe: Item, now: Moment) -> Move? {
  proved require studio.waiting.first() == probe and probe.role is :probe

  if has_time(studio, probe, now) { return none }
  if missed_event(studio, now) is some(event_index) { :put_off(event_index) } else { :skip }
}

fn has_time(studio: Studio, probe: Item, now: Moment) -> Bool {
  proved require studio.waiting.first() == probe and probe.role is :probe
  claim if studio.forecast(now) is not none and studio.forecast_without_probes(now) is some(ahead) {
    result == ahead.has_time_for(probe, studio.unhurried_enter(probe, now))
  }

  claim if result and studio.forecast(now) is some(ahead) {
    ahead.can_be_over(probe, now) and ahead.is_in_window(probe, ahead.ready)
  }

  block = plan.next_block(studio.waiting, studio.delays) else return true
  block.has_room_to_probe(
    probe,
    studio.enter_without_fade(probe, now),
    ready_without_probes(studio, now),
  )
}

// The position of the next fixed event, if it's typically too late to load and start it.
fn missed_event(studio: Studio, now: Moment) -> Int? {
  claim if result is some(index) {
    studio.waiting.find_where(item => item.role is :fixed(_)) == index
  }

  claim if studio.forecast_without_probes(now) is some(ahead) {
    (result is not none) == studio.misses_event(ahead)
  }

  index = try studio.waiting.find_where(item => item.role is :fixed(_))
  :fixed(window) = studio.waiting[index].role else return none
  time_left = window.closes - ready_without_probes(studio, now)
  if time_left < studio.delays.start.typical { index } else { none }
}

// The soonest that the item after the probes could have its Enter. It has still to be loaded, even
// if a probe has been.
fn ready_without_probes(studio: Studio, now: Moment) -> Moment {
  studio.ready_at(now + studio.delays.load.typical)
}

pub spec fn protects_probes(before: [Item], after: [Item]) -> Bool {
  after.size == before.size and every index, item in before {
    after[index] == if item.role is :probe { Item { ..item, shorten_to: none } } else { item }
  }
}

// The probes are all alike, so if one can't be faded, the others need room to play to their end.
pub fn protect(edit waiting: [Item]) {
  claim protects_probes(old waiting, waiting)

  for edit item in waiting {
    if item.role is :probe { item.shorten_to = none }
  }
}
