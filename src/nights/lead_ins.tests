// Lead-ins are held back, to end just before their fixed event.
import server/scenarios
import ../main { night_of }
import ../rehearsal { rehearse, steady, timeline }
import ../schedule { Item }
import ../stand_in { Habits }
import ./checks { airings, check_rules }
import ./drawn { Gap, Player, gapped_night }

pub const short_hour = "top 10s at +60s\nsong 20s\nnews 10s at +150s"

pub fn with_lead_ins(text: Str, lead_ins: Str) -> Text {
  text.replace("\nnews", "\n{lead_ins}\nnews")
}

test "a lead-in waits until it will end just before the news, and plays whole" {
  ident = each("ident 8s leads-in", "ident 8s leads-in shorten-to 3s")
  expect timeline(with_lead_ins(short_hour, ident))
    == "started song 70.3, ended song 90.3, started ident 141.51, ended ident 149.51, "
      + "started news 150, ended news 160"
}

test "lead-ins in a row leave room for slow starts, and for a load that outlasts one" {
  expect timeline(with_lead_ins(short_hour, "ident 8s leads-in; pip 200ms leads-in")).contains(
    "started ident 139.97, ended ident 147.97, started pip 148.365, ended pip 148.565, "
      + "started news 150"
  )
}

test "a lead-in leaves the margin of a narrow window, even one that the news narrows" {
  text = with_lead_ins(short_hour, "ident 8s leads-in")
  narrow = each(" window 100ms", "; last 1s at +160.395s window 100ms")
  expect timeline(text + narrow).contains("started ident 140.875")
}

test "with no time to spare, a lead-in is played, shortened or skipped like any required item" {
  (lead_ins, outcome) = each(
    ("ident 8s leads-in", "started ident 145.6, ended ident 153.6, started news 153.9"),
    (
      "ident 8s leads-in shorten-to 1s",
      "started ident 145.6, faded ident 149.21, started news 150",
    ),
    ("ident 20s leads-in", "SKIPPED ident 70.3, ended song 145.3, started news 150"),
  )

  text = with_lead_ins(short_hour.replace("20s", "75s"), lead_ins)
  expect timeline(text).contains(outcome)
  expect timeline(text) == timeline(text.replace(" leads-in", ""))
}

test "a lead-in doesn't wait if a later one is too long to play, and filler follows it"
    with scenarios {
  text = "ident 8s leads-in\npromo 5m leads-in\nnews 3m at +1m\nbed 1m filler"
  expect timeline(text)
    .starts_with("started ident 9.3, SKIPPED promo 9.3, ended ident 17.3, started bed 17.6")

  night = night_of(text)
  expect night.exit_code == 1
  expect night.stdout.lines().last()
    == "2 started, 0 shortened, 0 dropped, 1 fault. Least punctual fixed start: +0.000s."
      + " Filler: 41.610s."
}

test "a lead-in that runs over can delay the news, or lose it" {
  text = with_lead_ins(short_hour, "ident 8s leads-in")
  expect timeline(text, Habits { ..steady, overrun: 2s }).contains("started news 151.81")
  expect timeline(text, Habits { ..steady, overrun: 6s }).contains("SKIPPED news")
}

test "with a steady player, leading in costs no item its place or its length, and delays no event" (
  gaps: List<Gap>,
  player: Player,
) {
  habits = player.habits()
  items = gapped_night(gaps, habits)
  log = rehearse(items, habits)
  check_rules(items, log)

  tied = airings(log)
  loose = airings(rehearse(items.map(item => Item { ..item, leads_in: false }), habits))
  expect tied.map(airing => airing.item.name) == loose.map(airing => airing.item.name)
  for index, airing in tied {
    expect airing.lasted == loose[index].lasted
    if airing.item.role is :fixed(_) { expect airing.since == loose[index].since }
  }
}
