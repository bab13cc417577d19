// What the log of a rehearsal shows, and the rules that are judged from it and the schedule alone.
import ../hindsight
import ../journal { Entry }
import ../schedule { Item, launch }

pub fn as_scheduled(item: Item) -> Item { Item { ..item, has_allowance: false } }

pub fn starts(log: [Entry]) -> List<(Item, Moment)> {
  log.filter_map(entry => {
    :confirmed(sent) = entry.event else return none
    if sent.command is :start(_) { (sent.item, entry.time) } else { none }
  })
}

// Returns none if the news didn't start.
pub fn news_lateness(log: [Entry]) -> Duration? {
  (news, time) = try starts(log).first_where(((item, _)) => item.name == "news")
  time - (try news.window()).at
}

pub data Airing { item: Item, since: Moment, lasted: Duration = 0s, was_faded: Bool = false }

// The scheduled items that were played.
pub fn airings(log: [Entry]) -> List<Airing> {
  var played = List<Airing>()
  for entry in log {
    if entry.event is :confirmed(sent) and sent.command is :start(_) {
      played.push(Airing { item: sent.item, since: entry.time })
    }

    was_faded = entry.event is :confirmed(sent) and sent.command is :fade(_)
    if was_faded or entry.event is :ended(_) {
      edit last = played[played.size - 1]
      last.lasted = entry.time - last.since
      last.was_faded = was_faded
    }
  }

  played.filter(airing => airing.item.role is not :probe | :filler)
}

pub fn check_rules(items: [Item], log: [Entry]) {
  var waiting = copy items, started = launch
  for entry in log {
    gone = match entry.event {
      :confirmed(sent) if sent.command is :start(_) => {
        expect as_scheduled(sent.item) == waiting[0]
        if sent.item.role is :fixed(window) { expect sent.entered <= window.closes }
        started = entry.time
        sent.item
      }
      :confirmed(sent) if sent.command is :fade(_) => {
        expect sent.item.shorten_to is some(promised) and sent.entered - started >= promised
        continue
      }
      :dropped(item) => {
        rivals = waiting[..waiting.find_where(each => each.role is :fixed(_)) else 0]
        expect item.role is :optional(order)
          and rivals.has(as_scheduled(item))
          and not rivals.any(rival => rival.role is :optional(other) and other < order)
        item
      }
      :skipped(item) => {
        expect item.role is not :optional(_) and entry.is_fault() == (item.role is not :probe)
        item
      }
      else => {
        // The stand-in would refuse a garbled line, and say if it had cut an item.
        expect not entry.is_fault()
        continue
      }
    }

    waiting.remove(waiting.find(as_scheduled(gone)) else panic("an item is accounted for twice"))
  }

  expect waiting.is_empty()
  hindsight.check_need(items, log)
}

pub fn check_punctual(log: [Entry]) {
  for entry in log {
    expect not entry.is_fault()
    if entry.event is :confirmed(sent) and sent.command is :start(_) {
      if sent.item.role is :fixed(window) { expect entry.time == window.at }
    }
  }
}
