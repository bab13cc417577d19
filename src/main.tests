// These tests run the real main on a simulated machine.
import server/scenarios { CommandResult, run_command, start_command, wait }

fn with_schedule(text: Str, scene: fn()) {
  scenarios.run(main, autostart: false, files: [("night", text)], scene)
}

test "the stand-in acts on a command only after its Enter and its delay" with scenarios {
  scenarios.run(main, autostart: false, () => {
    player = start_command("stand-in --load 1s --start 2s --jitter 0")
    player.type_text("load news 5s\nstart news")
    wait(1m)
    expect player.stdout() == "* ready\n* loaded news\n"

    player.type_text("\n")
    wait(1900ms)
    expect player.stdout().ends_with("* loaded news\n")
    wait(200ms)
    expect player.stdout().ends_with("* started news\n")
    wait(5s)
    expect player.stdout().ends_with("* ended news\n")

    player.close_input()
    expect player.wait_for_exit(1s) == 0
  })
}

test "a rehearsal sums up the night, and exits with 1 if it had a fault" with scenarios {
  with_schedule("bed 1h shorten-to 1m\ntalk 1m\nsong 2h optional 1\nnews 3m at 10:00\n", () => {
    good = run_command("rehearse night --jitter 0")
    expect good.exit_code == 0 and good.stdout.starts_with("Log of 2027-03-01, from 09:00:0")
    expect good.stdout.ends_with(
      "3 started, 1 shortened, 1 dropped, 0 faults. Least punctual fixed start: +0.000s.\n"
    )

    bad = run_command("rehearse night --jitter 0 --overrun 5m")
    expect bad.exit_code == 1
      and bad.stdout.ends_with("2 started, 1 shortened, 1 dropped, 1 fault.\n")
  })
}

test "a schedule that can't be read exits with 2" with scenarios {
  with_schedule("# Tonight\nnews\n", () => {
    expect run_command("rehearse night")
      == CommandResult { exit_code: 2, stderr: "ontime: night:2: expected a name and a length\n" }
    expect run_command("rehearse day")
      == CommandResult { exit_code: 2, stderr: "ontime: \"day\": no such file or folder\n" }
  })
}
