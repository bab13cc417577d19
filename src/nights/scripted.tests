// A player that takes fixed steps, for tests of exactly what a live run types and when.
import exec { Script, ScriptStep }
import server/scenarios { HostProcess, start_command }
import ../main { with_schedule }

with scenarios

// A required item and then the news, with no time to spare for probes.
const tight_night = "talk 10s\nnews 5s at +15s window 1s\n"

pub fn answer(command: Str, delay: Duration, reply: Str) -> List<ScriptStep> {
  [:read_until("{command}\r"), :sleep(delay), :stdout("* {reply}\r\n")]
}

// Plays tight_night, with prompts and a meter among its replies. The talk is on the air from 2 s.
pub fn scripted_player(talk_lasts: Duration) -> List<ScriptStep> {
  var steps: List<ScriptStep> = [:stdout("Player 1.0\r\n* ready\r\n> ")]
  steps += answer("load talk 10s", 1s, "loaded talk") + answer("start talk", 1s, "started talk")
  steps += answer("load news 5s", 1s, "loaded news")
  steps.extend([:stdout("\r###".repeat(5000)), :stdout("* end"), :sleep(talk_lasts - 1s)])
  steps.push(:stdout("ed talk\r\n"))
  steps += answer("start news", 1s, "started news")
  steps.extend([:sleep(5s), :stdout("* ended news\r\n"), :read_to_end])
  steps
}

pub fn with_player(steps: [ScriptStep], scene: fn(HostProcess)) {
  with_schedule(tight_night, () => {
    Exec.register("player", Script { steps: copy steps })
    scene(start_command("drive night --player player"))
  })
}

// Answers the probes, and then the load of the first item.
pub fn probes_before(first: Str, first_length: Duration) -> List<ScriptStep> {
  var steps: List<ScriptStep> = [:stdout("* ready\r\n")]
  steps += answer("load (silence) 10s", 1s, "loaded (silence)")
  for (next, length) in [("(silence)", 10s), ("(silence)", 10s), (first, first_length)] {
    steps += answer("start (silence)", 1s, "started (silence)")
    steps += answer("fade (silence)", 1s, "faded (silence)")
    steps += answer("load {next} {length}", 1s, "loaded {next}")
  }

  steps
}
