// A live run goes by what the player says, and by nothing else that it prints.
import exec { Script, ScriptStep }
import sim
import server/scenarios { CommandResult, run_command, wait }
import ../main { Quirks, drive_with, with_schedule }
import ./scripted { answer, probes_before, scripted_player, with_player }

with scenarios

test "the news is typed in advance, and its Enter leads by the measured delay" {
  with_player(scripted_player(10s), process => {
    wait(13950ms)
    expect Exec.stdin_of(0) == "load talk 10s\rstart talk\rload news 5s\rstart news"
    wait(100ms)
    expect Exec.stdin_of(0).ends_with("start news\r")
    expect process.wait_for_exit(10s) == 0
  })
}

test "news that a protected item runs over is erased and reported" {
  with_player(scripted_player(20s), process => {
    expect process.wait_for_exit(30s) == 1
    expect Exec.stdin_of(0).ends_with("start news\u{15}")
    expect process.stdout().contains("SKIPPED   news")
      and process.stdout().contains("ended     talk")
  })
}

test "two replies that arrive together are both heard at once" {
  together = answer("load news 5s", 12200ms, "loaded news\r\n* ended talk")
  with_player(scripted_player(10s)[..7] + together + [:read_to_end], _ => {
    wait(14300ms)
    expect Exec.stdin_of(0).ends_with("start news\r")
  })
}

test "a player that's never ready is sent nothing" {
  with_player([:sleep(each(1s, 1h))], process => {
    expect process.wait_for_exit(2m) == 2 and Exec.stdin_of(0) == ""
    expect process.stderr() == "ontime: can't operate the player: it didn't say that it was ready\n"
  })
}

test "a player that dies is reported, with all that it didn't play" {
  with_player(scripted_player(10s)[..10], process => {
    expect process.wait_for_exit(4s) == 1
    expect process.stdout()
      .contains(each("LOST      the player", "CUT       talk", "ABANDONED news"))
  })
}

test "whenever the player dies, each item has its line in the log" {
  steps = scripted_player(10s)
  with_player(steps[..each(1..steps.size - 1)], process => {
    expect process.wait_for_exit(30s) == 1
    log = process.stdout()
    for name in ["talk", "news"] {
      expect ["started  ", "NO REPLY  start", "ABANDONED"].count(
        fate => log.contains("{fate} {name}")
      ) == 1
    }
  })
}

// Runs a protected talk and a song, for a player that takes these steps once the talk is loaded.
fn drive_talk_and_song(rest: [ScriptStep], check: fn(CommandResult)) {
  with_schedule("talk 6s protected\nsong 2s\n", () => {
    Exec.register("player", Script { steps: probes_before("talk", 6s) + rest })
    check(run_command("drive night --player player"))
  })
}

fn play_song() -> List<ScriptStep> {
  answer("start song", 1s, "started song") + [:sleep(2s), :stdout("* ended song\r\n"), :read_to_end]
}

test "a warning during a protected item's start isn't taken for a refusal" {
  var steps: List<ScriptStep> = [:read_until("start talk\r"), :stdout("*** refused connection\r\n")]
  steps.extend([:sleep(500ms), :stdout("* started talk\r\n")])
  steps += answer("load song 2s", 1s, "loaded song") + [:sleep(5s), :stdout("* ended talk\r\n")]
  drive_talk_and_song(steps + play_song(), night => {
    (_, after_talk) = night.stdout.cut_text("ended     talk")
    expect night.exit_code == 0 and after_talk is some(rest) and rest.contains("started   song")
  })
}

// The long ones reach the limit on an unfinished line, at each of their stars.
test "a warning changes nothing, whenever it's printed and however long it is" {
  sim.set_max_delay(0ms)  // Otherwise each step's look for a signal takes 2 ms.
  steps = scripted_player(10s)
  at = each(1..steps.size - 1)

  // There it would be in the middle of a reply, and not a line of its own.
  if steps[at - 1] == :stdout("* end") or steps[at] == :stdout("ed talk\r\n") { return }

  warning = "*** refused connection".pad_end(each(0, 4096, 4097, 4098, 4099), '.')
  printed: List<ScriptStep> = [:stdout(warning), :sleep(1ms), :stdout("\r\n")]
  expect night_with(steps[..at] + printed + steps[at..])
    == night_with(steps[..at] + [:sleep(1ms)] + steps[at..])
}

// The exit code and the log.
fn night_with(steps: [ScriptStep]) -> Text {
  var night = ""
  with_player(steps, process => {
    code = process.wait_for_exit(3m) else panic("a hung player is given up by then")
    night = "{code}\n{process.stdout()}"
  })

  night
}

test "a refusal behind a prompt is reported, and the next item plays" {
  steps: List<ScriptStep> = [
    :read_until("start talk\r"),
    :stdout("player> * refused no such file\r\n"),
  ]
  drive_talk_and_song(steps + answer("load song 2s", 1s, "loaded song") + play_song(), night => {
    expect night.exit_code == 1
    expect night.stdout.contains("REFUSED   start talk") and night.stdout.contains("ended     song")
  })
}

const refused_song = "talk 2s\nsong 2s\nnews 2s at +20s"

test "a refusal is heard though its reason isn't UTF-8, or is very long" {
  e_acute: List<u8> = [0xe9]
  reason = each(concat(["cannot open caf", e_acute, ".mp3"]), "x".repeat(9000).into_bytes())
  night = drive_with(Quirks { refuses: "load song 2s", reason }, refused_song)
  expect night.exit_code == 1 and night.stdout.contains("REFUSED   load song 2s")
  expect night.stdout.contains(
    "\n2 started, 0 shortened, 0 dropped, 1 fault. Least punctual fixed start: +0.000s."
  )
}

// Megabytes would take long enough to print to show in the log. test/own_player.py tries those.
data Noise { bytes: Motif, repeats: Repeats }
type Motif = List<u8> where it.size <= 4
type Repeats = Int where 1 <= it <= 5000

// It has any bytes but those that would begin a reply or end its line.
fn noise_of(parts: [Noise]) -> List<u8> {
  parts
    .flat_map(part => List.filled(part.repeats, part.bytes).flat_map(bytes => bytes))
    .filter(byte => byte is not '*' | '\n')
}

test "a night is the same whatever bytes follow a refusal, or come before a reply on its line" (
  reason: [Noise; 2],
  before: [Noise; 2],
  has_star: Bool,
) {
  plain = Quirks { refuses: "load song 2s" }
  prompt = concat([if has_star { "* refused " } else { "" }, noise_of(before)])
  expect drive_with(Quirks { ..plain, reason: noise_of(reason), prompt }, refused_song)
    == drive_with(plain, refused_song)
}
