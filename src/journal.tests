const launch = Moment.epoch()

const song = Item { name: "song", length: 10s }
const bed = Item { name: "bed", length: 10s, role: :filler }
const probe = Item { name: "(silence)", length: 10s, role: :probe }

fn confirmed(command: Command, item: Item) -> Event {
  :confirmed(Sent { command, item, entered: launch, planned: launch })
}

fn started(item: Item) -> Event { confirmed(:start(item.name), item) }
fn faded(item: Item) -> Event { confirmed(:fade(item.name), item) }
fn ended(item: Item) -> Event { :ended(OnAir { item, since: launch }) }
fn cut(item: Item) -> Event { :cut(OnAir { item, since: launch }) }

// The lines of dead air, and what the summary says after its counts.
fn airtime(events: [(Duration, Event)]) -> Text {
  var tally = Tally.new(), log = ""
  for (elapsed, event) in events {
    log.add(tally.record(Entry { time: launch + elapsed, event }, Zone.new_utc()))
  }

  (_, totals) = tally.line().cut('.')
  log.lines().filter(line => line.contains("dead air")).join(";") + (totals else "")
}

test "a silence is dead air if it's over 3s, however the item before it went off the air" {
  end = each(ended(song), faded(song), cut(song))
  expect airtime([(0s, started(song)), (10s, end), (13s, started(song))]) == ""
  expect airtime([(0s, started(song)), (10s, end), (13.001s, started(song))])
    == "00:00:13.001  dead air  before song      3.001s Dead air: 3.001s."
}

test "dead air begins at an item's end, though its fade is confirmed later" {
  expect airtime([
    (0s, started(song)),
    (10s, ended(song)),
    (12s, faded(song)),
    (14s, started(song)),
  ]).ends_with("Dead air: 4.000s.")
}

test "a probe neither begins nor ends dead air" {
  probed = [(11s, started(probe)), (12s, each(faded(probe), ended(probe))), (20s, started(song))]
  expect airtime(probed) == ""
  expect airtime([(0s, started(song)), (10s, ended(song))] + probed)
    == "00:00:20.000  dead air  before song      10.000s Dead air: 10.000s."
}

test "a change of the clock isn't dead air" {
  jump = each(1h, -1h)
  set = (11s + jump, Event.clock_set(jump))
  expect airtime([(0s, started(song)), (10s, ended(song)), set, (15s + jump, started(song))])
    .ends_with("5.000s Dead air: 5.000s.")
}

test "the summary's dead air is the sum of the lines" {
  var events = List<(Duration, Event)>()
  for turn in 0..3 {
    events.extend([(1m * turn, ended(song)), (1m * turn + 4.0004s, started(song))])
  }

  expect airtime(events).ends_with("4.000s Dead air: 12.000s.")
}

test "filler counts from its start to its end, once, whatever happens to the clock" {
  end = each(ended(bed), faded(bed), cut(bed))
  expect airtime([(1s, started(bed)), (1h, :clock_set(59m)), (61m, end), (62m, faded(bed))])
    == " Filler: 119.000s."
}
