// Filler takes spare time, and changes nothing else.
import server/scenarios { CommandResult, run_command }
import ../main { with_schedule }
import ../rehearsal { rehearse, steady, timeline }
import ../stand_in { Habits }
import ./checks { airings, as_scheduled }
import ./drawn { Amount, Beds, Gap, Player, gapped_night }
import ./lead_ins { short_hour, with_lead_ins }

with scenarios

const filled_hour = short_hour + "; bed-a 25s filler; bed-b 2m filler"

const filled_until_the_news = "started song 70.3, ended song 90.3, started bed-a 90.6, "
  + "ended bed-a 115.6, started bed-b 115.9, faded bed-b 149.21, started news 150, ended news 160"

test "filler takes the time before the news, but none before the first item or after the last" {
  expect timeline(filled_hour) == filled_until_the_news
}

test "no filler plays while the first item waits, even if that's a lead-in" {
  expect timeline("bed 1m filler; ident 8s leads-in; news 10s at +150s")
    .starts_with("started ident 141.51")
  expect timeline("bed 1m filler; old 1m at 23:50; news 10s at 00:01")
    .starts_with("SKIPPED old 0, started bed")
}

test "fillers take turns from one gap to the next" {
  expect timeline(filled_hour + "; bed-c 20s filler; close 10s at +200s")
    == filled_until_the_news
      + ", started bed-c 160.3, ended bed-c 180.3, started bed-a 180.6, faded bed-a 199.21, "
      + "started close 200, ended close 210"
}

test "filler is started only if it would get 5s on the air" {
  expect timeline(filled_hour.replace("song 20s", "song 72s"))
    .contains("started bed-a 142.6, faded bed-a 149.21, started news 150")
  expect timeline(filled_hour.replace("song 20s", "song 72.11s")).contains("started bed-a 142.71")

  song = each("song 72.111s", "song 73s")
  expect timeline(filled_hour.replace("song 20s", song))
    == timeline(short_hour.replace("song 20s", song))
}

test "filler is started only if even a slow load would be over before its fade" {
  habits = Habits { ..steady, load: 8s }
  expect timeline(filled_hour.replace("song 20s", "song 66.995s"), habits).contains("started bed-a")
  expect not timeline(filled_hour.replace("song 20s", "song 66.996s"), habits).contains("bed-a")
}

test "a filler that's loaded gives way when the song runs over, and keeps its turn" {
  text = filled_hour.replace("song 20s", "song 66s")
  late = Habits { ..steady, overrun: 6s }
  expect timeline(text, late)
    == "started song 76.3, ended song 148.3, started news 150, ended news 166"
  expect timeline(text + "; close 1s at +200s", late).contains("news 166, started bed-a 166.3")
}

test "filler that ends in time isn't faded" {
  expect timeline(filled_hour.replace("2m", "30s")).contains("ended bed-b 145.9, started news 150")
}

test "filler is faded even if it should be about to end" {
  expect timeline(filled_hour.replace("2m", "30s"), Habits { ..steady, overrun: 1s })
    .contains("started bed-b 118.9, faded bed-b 149.21, started news 150")
}

test "filler that ends during its fade doesn't stop the next from playing" {
  expect timeline(filled_hour.replace("2m", "33s") + "; close 1s at +200s").contains(
    "ended bed-b 148.9, refused fade bed-b 149.21, started news 150, ended news 160, started bed-a 160.3"
  )
}

test "filler goes before a lead-in, unless there's no time to spare" {
  ident = each("ident 8s leads-in", "ident 8s leads-in shorten-to 3s")
  expect timeline(with_lead_ins(filled_hour, ident))
    .contains("faded bed-b 140.815, started ident 141.51, ended ident 149.51, started news 150")
  expect timeline(with_lead_ins(filled_hour.replace("song 20s", "song 75s"), "ident 8s leads-in"))
    == timeline(with_lead_ins(short_hour.replace("song 20s", "song 75s"), "ident 8s"))
}

test "filler doesn't put off the skip of a lead-in, which the news's load has to wait for" {
  habits = Habits { ..steady, load: 910ms, overrun: 15s }
  text = with_lead_ins(short_hour.replace("20s", "53.2s"), "pip 200ms leads-in")
  expect timeline(text, habits).contains("SKIPPED pip 153.1, ended song 153.5, started news 154.31")
  expect timeline(text + "; bed 1m filler", habits) == timeline(text, habits)
}

test "a filler that won't load or start is reported once, and the others fill the gap" {
  verb = each("load", "start")
  night = timeline(filled_hour + "; close 10s at +400s", refused: "{verb} bed-a")
  expect night.count("REFUSED {verb}") == 1 and night.count("bed-a") == 1
  expect night.contains("REFUSED {verb} bed-a")
  expect night.contains("faded bed-b 149.21, started news 150")
    and night.contains("faded bed-b 399.21, started close 400")
}

test "no filler starts once the player has refused to fade something that's playing" {
  expect timeline(filled_hour, refused: "fade") == timeline(short_hour, refused: "fade")
  expect timeline(filled_hour, refused: "fade").contains("started news 150")
  expect timeline(filled_hour.replace("2m", "33s") + "; close 1s at +200s", refused: "fade bed")
    .ends_with("started news 150, ended news 160, started close 200, ended close 201")
}

test "filler is faded at once for the item after a fixed event that won't load" {
  expect timeline(filled_hour + "; talk 1m", refused: "load news").contains(
    "started bed-b 115.9, REFUSED load news 10s 115.9, faded bed-b 118.3, started talk 118.6"
  )
}

test "with a steady player, filler changes nothing else, even when everything runs over" (
  gaps: List<Gap>,
  beds: Beds,
  player: Player,
  overrun: Amount?,
) {
  habits = Habits { ..player.leisurely_habits(), overrun: 37ms * (overrun else 0) }
  items = gapped_night(gaps, habits)
  expect airings(rehearse(items + beds.items(), habits)) == airings(rehearse(items, habits))
}

test "however uneven the player, fillers take turns in spare time, and the other rules hold" (
  gaps: List<Gap>,
  beds: Beds,
  player: Player,
  overrun: Amount?,
) {
  habits = Habits { ..player.habits(), jitter: 100, overrun: 20ms * (overrun else 0) }
  items = gapped_night(gaps, habits)
  fillers = beds.items()
  log = rehearse(items + fillers, habits)

  var waiting = copy items, turn = 0
  for entry in log {
    match entry.event {
      :confirmed(sent) if sent.command is :start(_) and sent.item.role is :filler => {
        expect sent.item == fillers[turn % fillers.size] and not waiting.has(items[3])
        expect waiting[0].leads_in
          or waiting[0].role is :fixed(window) and sent.entered + 5s < window.at
        turn += 1
      }
      :confirmed(sent) if sent.command is :start(_) => {
        expect as_scheduled(sent.item) == waiting.remove(0)
      }
      :dropped(item) | :skipped(item) => {
        waiting.remove(waiting.find(as_scheduled(item)) else panic("it isn't waiting"))
      }
      :confirmed(_) => {}  // A start may be late.
      else => expect not entry.is_fault()
    }
  }

  expect waiting.is_empty()
}

test "a schedule of nothing but filler has no items" {
  with_schedule("bed 1m filler\n", () => {
    expect run_command("rehearse night")
      == CommandResult { exit_code: 2, stderr: "ontime: night has no items\n" }
  })
}

test "a filler or a lead-in that breaks its form is refused with its number" {
  (text, number) = each(
    (short_hour + "\nbed 9s filler", 4),
    (short_hour + "\nbed 1m filler optional 1", 4),
    (short_hour.replace("news", "ident 8s leads-in optional 1\nnews"), 3),
    (short_hour.replace("song", "ident 8s leads-in\nsong"), 2),
    (short_hour + "\nident 8s leads-in\nbed 1m filler", 4),
  )

  with_schedule(text, () => {
    night = run_command("rehearse night")
    expect night.exit_code == 2 and night.stderr.starts_with("ontime: night:{number}: ")
  })
}
