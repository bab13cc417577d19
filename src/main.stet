import cli
import io
import ./stand_in { Habits }
import ./stand_in_console

// Operates a radio station's console player against the clock.
type Ontime =
  | stand_in(Habits)  // be the silent player, on this terminal

Ontime is cli.Cli

fn main() -> u8 {
  command = cli.read<Ontime>("ontime") catch e { return cli.report(e) }
  match command {
    :stand_in(habits) => {
      stand_in_console.run(habits) catch _ { return io.report(3, "ontime: the console was lost") }
      0
    }
  }
}
