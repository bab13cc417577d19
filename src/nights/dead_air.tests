// How silence between items is logged, and how little of it filler leaves.
import sim
import server/scenarios { move_clock, run_command, wait }
import ../journal { Entry }
import ../main { with_schedule }
import ../rehearsal { probed, rehearse, steady }
import ./drawn { Beds, Gap, gapped_night }
import ./lead_ins { short_hour, with_lead_ins }
import ./scripted { scripted_player, with_player }

with scenarios

test "the silence before the news is logged just before its start, and isn't a fault" {
  with_schedule(short_hour, () => {
    night = run_command("rehearse night --jitter 0")
    [silence, start, _, summary] = night.stdout.lines().last_items(4) else panic("it's longer")
    expect night.exit_code == 0 and night.stdout.count("dead air") == 1
    expect silence == "{start.first_bytes(12)}  dead air  before news      59.700s"
    expect start.contains("started   news")
    expect summary
      == "3 started, 0 shortened, 0 dropped, 0 faults. Least punctual fixed start: +0.000s."
        + " Dead air: 59.700s."
  })
}

test "without filler, the spare time before a lead-in is dead air" {
  with_schedule(with_lead_ins(short_hour, "ident 8s leads-in"), () => {
    night = run_command("rehearse night --jitter 0")
    expect night.exit_code == 0 and night.stdout.contains("dead air  before ident     51.210s")
  })
}

test "the summary leaves filler out of its counts, and ends with the filler and the dead air" {
  (song, bed, totals) = each(
    ("20s", "2m", "Filler: 58.310s."),
    ("73s", "2m", "Dead air: 6.700s."),
    ("20s", "30s", "Filler: 55.000s. Dead air: 4.100s."),
  )

  with_schedule(short_hour.replace("20s", song) + "\nbed-a 25s filler\nbed-b {bed} filler", () => {
    night = run_command("rehearse night --jitter 0")
    expect night.exit_code == 0
    expect night.stdout.lines().last()
      == "3 started, 0 shortened, 0 dropped, 0 faults. Least punctual fixed start: +0.000s. {totals}"
  })
}

test "a live run logs dead air, and leaves out a change of the clock" {
  sim.set_max_delay(0ms)
  with_player(scripted_player(2s), process => {
    wait(5s)
    move_clock(7s)
    expect process.wait_for_exit(20s) == 0
    expect process.stdout().contains("dead air  before news      4.000s")
  })
}

fn longest_dead_air(log: [Entry]) -> Duration {
  var longest = 0s, silent_since: Moment? = none
  for entry in log {
    match entry.event {
      :ended(played) if played.item.role is not :probe => silent_since = entry.time
      :confirmed(sent) if sent.item.role is not :probe => {
        if sent.command is :fade(_) { silent_since = entry.time }
        if sent.command is :start(_) and silent_since is some(since) {
          longest = max(longest, entry.time - since)
        }
      }
      else => {}
    }
  }

  longest
}

test "with the default delays, a schedule with filler has no dead air of 10s" (
  gaps: List<Gap>,
  beds: Beds,
) {
  items = gapped_night(gaps, steady) + beds.items()
  expect longest_dead_air(rehearse(items, steady)) < 10s
}

test "until a fade has been measured, a gap of over 10s can be too short for filler" {
  text = "top 10s at +3s; news 10s at +24s window 1s; bed 1m filler"
  expect longest_dead_air(rehearse(probed(text), steady)) == 10.95s
}

test "filler doesn't cover a run of fixed events that are each lost while they're loaded" {
  pips =
    List.filled_by(24, index => "pip{index} 1s at +{61_000 + 500 * index}ms window 200ms").join(";")
  text = "top 1s at +60s; {pips}; news 1s at +90s; bed 1m filler"
  expect longest_dead_air(rehearse(probed(text), steady)) == 12.801s
}
