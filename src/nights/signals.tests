// The first signal winds a run down, and a second stops it at once.
import exec { Script }
import server/scenarios { HostProcess, start_command, wait }
import ../main { Machine, with_machine, with_schedule }
import ./logs { printed_lines, sum_up }
import ./scripted { answer, probes_before, scripted_player, with_player }

with scenarios

const ambient = "ambient 9m shorten-to 2s\n"

// Begins a live run, whose first item starts at 9.3s.
fn with_stand_in(text: Str, scene: fn(HostProcess)) {
  with_machine(text, Machine {}, () => scene(start_command("run night --jitter 0")))
}

// Returns the exit code of a run that ends after this long, give or take 50 ms.
fn exit_after(process: HostProcess, time: Duration) -> Int? {
  expect process.wait_for_exit(time - 50ms) is none
  process.wait_for_exit(100ms)
}

// What the log says from the signal on.
fn handover(process: HostProcess) -> Text {
  lines = printed_lines(process.stdout())
  signal = lines.find_where(line => line.what == "stopping") else panic("there was no signal")
  sum_up(lines[signal + 1..])
}

test "the first signal fades the item on the air, which counts as shortened and isn't a fault" {
  with_stand_in(ambient, process => {
    wait(15s)
    process.signal(each(:int, :term, :hup))
    expect exit_after(process, 1.5s) == 0
    expect process.stdout().lines().last_items(3).join("\n") == """
      09:00:15.001  stopping  after this item  a second signal cuts it off
      09:00:16.501  faded     ambient          planned 09:00:16.501 (+0.000s), took 1.500s
      1 started, 1 shortened, 0 dropped, 0 faults.
      """
  })
}

test "a signal erases the held command, and lets a protected item finish" {
  with_player(scripted_player(10s), process => {
    wait(5s)
    process.signal(each(:int, :term, :hup))
    wait(1s)
    process.signal(:hup)
    expect process.wait_for_exit(5s) is none and Exec.stdin_of(0).ends_with("start news\u{15}")
    expect process.wait_for_exit(2s) == 1
    expect process.stdout().contains("ABANDONED news")
      and process.stdout().contains("ended     talk")
  })
}

test "a signal keeps the schedule's terms, and a filler's fade doesn't count as shortened" {
  (text, lasts, lines, summary) = each(
    ("talk 20s", 14.3s, "ended talk", "1 started, 0 shortened"),
    ("bed 9m shorten-to 1m", 55.8s, "holding fade bed, faded bed", "1 started, 1 shortened"),
    (
      "a 1s\nnews 1m at +5m\nbed 9m filler",
      1.5s,
      "ABANDONED news, faded bed",
      "1 started, 0 shortened",
    ),
  )

  with_stand_in(text, process => {
    wait(15s)
    process.signal(:term)
    expect exit_after(process, lasts) == if text.contains("news") { 1 } else { 0 }
    expect handover(process) == lines and process.stdout().contains("\n{summary}")
  })
}

test "a signal with nothing on the air ends the run at once" {
  with_stand_in("a 1s\nnews 1m at +5m", process => {
    wait(15s)
    process.signal(:term)
    expect process.wait_for_exit(50ms) == 1
    expect handover(process) == "ABANDONED news, erased start news"
  })
}

test "the song that's loaded when a signal comes is abandoned, and never starts" {
  with_stand_in(ambient + "song 3m", process => {
    wait(15s)
    process.signal(:term)
    expect exit_after(process, 1.5s) == 1
    expect handover(process) == "ABANDONED song, erased start song, faded ambient"
    expect process.stdout().lines().last() == "1 started, 1 shortened, 0 dropped, 1 fault."
  })
}

test "a fade that's held when a signal comes gets its Enter" {
  with_stand_in(ambient + "news 3m at +5m", process => {
    wait(15s)
    process.signal(:term)
    expect exit_after(process, 1.5s) == 1
    expect handover(process) == "ABANDONED news, faded ambient"
    expect Exec.stdin_of(0).ends_with("load news 3m0s\rfade ambient\r")
  })
}

test "a fade that was entered before the signal isn't sent again" {
  with_stand_in(ambient + "news 3m at +20s", process => {
    wait(18.5s)
    process.signal(:term)
    expect exit_after(process, 710ms) == 1
    expect handover(process) == "ABANDONED news, erased start news, faded ambient"
    expect Exec.stdin_of(0).count("fade ambient") == 1
  })
}

test "after a signal, the fade follows the answer to a load" {
  with_stand_in("ambient 9m shorten-to 100ms\nsong 3m", process => {
    wait(9.8s)
    process.signal(:term)
    expect exit_after(process, 1.9s) == 1
    expect handover(process) == "ABANDONED song, loaded song, faded ambient"
    expect process.stdout().contains("09:00:10.201  loaded    song")
  })
}

test "if the fade after a signal is refused, that's logged once and the item plays to its end" {
  var steps = probes_before("ambient", 20s) + answer("start ambient", 1s, "started ambient")
  steps += answer("fade ambient", 1s, "refused")
  steps.extend([:sleep(14s), :stdout("* ended ambient\r\n"), :read_to_end])
  with_schedule("ambient 20s shorten-to 2s", () => {
    Exec.register("player", Script { steps })
    process = start_command("drive night --player player")
    wait(16s)  // The ambient has been on the air since 11 s.
    process.signal(:term)
    expect exit_after(process, 15s) == 0
    expect handover(process) == "refused fade ambient, ended ambient"
    expect Exec.stdin_of(0).ends_with("start ambient\rfade ambient\r")
  })
}

test "a second signal stops at once, and reports the cut" {
  with_player(scripted_player(10s), process => {
    wait(5s)
    process.signal(:int)
    wait(1s)
    process.signal(:int)
    expect process.wait_for_exit(1s) == 1 and process.stdout().contains("CUT       talk")
  })
}

test "a second signal cuts an item that's being faded" {
  with_stand_in(ambient, process => {
    wait(15s)
    process.signal(:term)
    wait(700ms)
    process.signal(:term)
    expect process.wait_for_exit(50ms) == 1
    expect handover(process) == "LOST the player, CUT ambient, NO REPLY fade ambient"
    expect process.stdout().contains("the player       it has ended, hung or been stopped\n")
  })
}

test "a SIGTERM that comes with a SIGHUP doesn't cut the item on the air" {
  with_player(scripted_player(10s), process => {
    wait(5s)
    process.signal(:hup)
    process.signal(:term)
    expect process.wait_for_exit(10s) == 1 and process.stdout().contains("ended     talk")
  })
}

test "any two signals that come together are one request, and a later one still stops at once" {
  with_player(scripted_player(10s), process => {
    wait(5s)
    process.signal(each(:int, :term, :hup))
    wait(each(0s, 2ms, 199ms))
    process.signal(each(:int, :term, :hup))
    wait(200ms)
    expect process.exit_code() is none and not process.stdout().contains("CUT")

    process.signal(each(:int, :term))
    expect process.wait_for_exit(1s) == 1 and process.stdout().contains("CUT       talk")
  })
}
