// These tests run the real main on a simulated machine.
import server/scenarios { start_command, wait }

test "the stand-in acts on a command only after its Enter and its delay" with scenarios {
  scenarios.run(main, autostart: false, () => {
    player = start_command("stand-in --load 1s --start 2s --jitter 0")
    player.type_text("load news 5s\nstart news")
    wait(1m)
    expect player.stdout() == "* ready\n* loaded news\n"

    player.type_text("\n")
    wait(1900ms)
    expect player.stdout().ends_with("* loaded news\n")
    wait(200ms)
    expect player.stdout().ends_with("* started news\n")
    wait(5s)
    expect player.stdout().ends_with("* ended news\n")

    player.close_input()
    expect player.wait_for_exit(1s) == 0
  })
}
