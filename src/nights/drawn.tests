// Players and schedules for the tests that draw their inputs.
import ../hindsight { Speed }
import ../probes { with_probes }
import ../schedule { Item, Window, launch }
import ../stand_in { Habits }

// A drawn number with no unit. Each use multiplies it by a time that suits what it stands for.
pub type Amount = Int where 1 <= it <= 600

pub type Order = Int where 0 <= it <= 3
pub data Track { length: Amount, order: Order?, keeps: Amount? }
pub data Hour { tracks: List<Track>, room: Amount, window: Amount, news: Track }
pub data Player { load: Amount, start: Amount, fade: Amount, seed: u32 }

pub fn Track.item(self, number: Int) -> Item {
  Item {
    name: "item{number}",
    length: 100ms * (@length + (@keeps else 0)),
    role: if @order is some(order) { :optional(order) } else { :required },
    shorten_to: @keeps.map(amount => 100ms * amount),
  }
}

pub fn Player.habits(self) -> Habits {
  Habits { load: 2ms * @load, start: 1ms * @start, fade: 3ms * @fade, jitter: 0, seed: @seed }
}

// A load may take over 5s. Each slow delay is a whole number of milliseconds, which is how closely
// a missed window is timed.
pub fn Player.leisurely_habits(self) -> Habits {
  Habits { ..@habits(), load: 12ms * @load, start: 4ms * @start, fade: 12ms * @fade }
}

pub fn speed_of(habits: Habits) -> Speed {
  Speed { load: habits.load, start: habits.start, fade: habits.fade }
}

pub fn news_at(at: Moment) -> Item {
  Item { name: "news{at.ms()}", length: 1s, role: :fixed(Window { at, closes: at + 5s }) }
}

// If `is_roomy`, each hour has time for what can't be dropped or shortened, and its delays, and the
// first has time for a probe.
pub fn hourly_night(hours: [Hour], is_roomy: Bool) -> List<Item> {
  var items = List<Item>(), at = launch + if is_roomy { 15s } else { 5s }, counted = 0
  for hour in hours {
    for track in hour.tracks { items.push(track.item(items.size)) }
    for item in items[counted..] {
      if is_roomy and item.role is not :optional(_) {
        at += (item.shorten_to else item.length) + 6s
      }
    }

    counted = items.size
    at += 300ms * hour.room
    role = schedule.Role.fixed(Window { at, closes: at + 10ms * hour.window })
    items.push(Item { ..hour.news.item(items.size), role })
  }

  with_probes(items, launch)
}

// A fixed event that's due from 2s before to 4s after it could follow the one before it. That
// counts the tracks between them only if `has_room`.
pub data Junction {
  tracks: List<Track>,
  has_room: Bool,
  slack: Amount,
  window: Amount,
  event: Track,
}

// A fixed event and what comes before it. It's due from 2s before to 4s after it could follow them,
// whole or at their shortest, and then sooner or later by `shift`.
pub data Gap { junction: Junction, lead_ins: List<Track>, is_whole: Bool, shift: Shift }
type Shift = sooner(Amount) | later(Amount) | neither

pub fn gapped_night(gaps: [Gap], habits: Habits) -> List<Item> {
  var at = launch + 2m
  var items: List<Item> = [news_at(at)]
  for Gap { junction, lead_ins, is_whole, shift } in gaps {
    last = items.size - 1
    for track in junction.tracks.first_items(3) { items.push(track.item(items.size)) }
    for track in lead_ins.first_items(3) {
      items.push(Item { ..track.item(items.size), role: :required, leads_in: true })
    }

    counted =
      items[last..].map(item => if is_whole { Item { ..item, shorten_to: none } } else { item })
    moved = match shift {
      :sooner(amount) => -100ms * amount
      :later(amount) => 100ms * amount
      :neither => 0s
    }

    at = max(
      at + 1ms,
      speed_of(habits).start_after(counted, at) - 2s + 10ms * junction.slack + moved,
    )
    role = schedule.Role.fixed(Window { at, closes: at + 10ms * junction.window })
    items.push(Item { ..junction.event.item(items.size), role })
  }

  with_probes(items, launch)
}

pub data Beds { first: Amount, others: List<Amount> }

pub fn Beds.items(self) -> List<Item> {
  ([@first] + @others).map(amount => {
    Item { name: "bed{amount}", length: 9.9s + 100ms * amount, role: :filler, shorten_to: 0s }
  })
}
