import ./schedule { launch, read_items }

// The first item went on the air at launch, and the second is loaded. The player typically takes 2
// s to load, 1 s to start and 4 s to fade. The slow delays are 2.52, 1.27 and 5.02 s.
fn playing(text: Str) -> Studio {
  var studio = Studio { waiting: read_items(text) }
  studio.delays.learn(:load, 2s)
  studio.delays.learn(:start, 1s)
  studio.delays.learn(:fade, 4s)
  studio.on_air = OnAir { item: studio.waiting.remove(0), since: launch }
  studio.cued = :load(studio.waiting[0].name, studio.waiting[0].length)
  studio
}

fn Studio.move_at(self, elapsed: Duration) -> Text {
  match @next_move(launch + elapsed) {
    :wait(holding, until) => {
      "hold {holding?.line() else "nothing"} until {until.map(end => "{end - launch}") else "told"}"
    }
    :send(sent) => "{sent.command.line()} for {sent.planned - launch}"
    :drop(index) => "drop {@waiting[index].name}"
    :skip => "skip {@waiting[0].name}"
    :put_off(event_index) => "put off {@waiting[0].name} until after {@waiting[event_index].name}"
    :give_up => "give up"
    :finish => "finish"
  }
}

test "a fixed event's Enter comes early by the learned delay, and never too late for its window" {
  studio = Studio { ..playing("a 1s; news 1m at +60s window 5s"), on_air: none }
  expect studio.move_at(each(2s, 58.999s)) == "hold start news until 59s"
  expect studio.move_at(each(59s, 64s)) == "start news for 60s"
  expect studio.move_at(64.001s) == "skip news"
}

test "the next item is loaded while one plays" {
  studio = Studio { ..playing("a 30s; b 9s"), cued: none }
  expect studio.move_at(1s) == "load b 9s for 3s"
}

test "the news waits for a protected item that runs over, until its window closes" {
  studio = playing("talk 50s; news 1m at +60s window 5s")
  expect studio.move_at(62s) == "hold start news until 62.1s"
  expect studio.move_at(64s) == "hold start news until 64.001s"
  expect studio.move_at(64.001s) == "skip news"
}

test "a fade is timed backward from the news" {
  studio = playing("bed 5m shorten-to 10s; ident 10s; news 1m at +60s")
  expect studio.move_at(3s) == "hold fade bed until 42.44s"
  expect studio.move_at(42.44s) == "fade bed for 46.44s"
}

test "a fade waits for the time that the item was promised" {
  expect playing("bed 5m shorten-to 58s; news 1m at +60s").move_at(57s) == "hold fade bed until 58s"
}

test "an item that will end in time isn't faded, unless it runs over" {
  studio = playing("bed 58s shorten-to 10s; news 1m at +60s")
  expect studio.move_at(57s) == "hold start news until 58.1s"
  expect studio.move_at(58.1s) == "fade bed for 62.1s"
}

test "as an item runs over, the optional ones go in their stated order" {
  studio = playing("talk 10s; b 9s optional 2; a 9s optional 1; news 1m at +31s")

  // There's no room for a by now, but it isn't dropped until that matters.
  expect studio.move_at(20s) == "hold start b until 20.1s"
  expect studio.move_at(20.1s) == "drop a"
}

test "a required item that would cost the news its window is skipped" {
  expect playing("a 10s; talk 1m; news 1m at +60s").move_at(1s) == "skip talk"
}
