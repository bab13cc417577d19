// A silent stand-in for the station's player. It does as it's told, one command at a time and after
// uneven delays, and protects nothing. It's given the time, so it runs on a real or a virtual
// clock.
import cli
import random
import ./protocol { Command, Name, Reply }

type Delay = Duration where 0s <= it <= 24h
type Percent = Int where 0 <= it <= 100

pub data Habits {
  load: Delay = 900ms,   // how long the stand-in takes to load
  start: Delay = 300ms,  // how long it takes to start
  fade: Delay = 1500ms,  // how long it takes to fade
  overrun: Delay = 0s,   // how much longer than its stated length each item plays
  jitter: Percent = 25,  // how far each of those varies, either way
  seed: u32 = 1,         // chooses the variations
}

pub Habits is cli.Cli { jitter as "--jitter PERCENT" }

data Cued { name: Name, length: Duration }
data Playing { name: Name, ends: MonotonicTime }

// `command` is none for a line that the player doesn't understand.
data Job { command: Command?, due: MonotonicTime }

pub type StandIn {
  habits: Habits,
  rng: random.Rng,
  jobs: Deque<Job> = Deque(),
  cued: Cued? = none,
  playing: Playing? = none,
}

pub fn StandIn.new(habits: Habits) -> StandIn { StandIn { habits, rng: random.new(habits.seed) } }

// Takes a line that was entered at the console.
pub fn StandIn.enter(edit self, line: Str, now: MonotonicTime) {
  command = protocol.parse_command(line)
  usual = match command?.verb() {
    some(:load) => @habits.load
    some(:start) => @habits.start
    some(:fade) => @habits.fade
    none => 0s
  }

  begins = max(now, @jobs.last()?.due else now)
  @jobs.push_back(Job { command, due: begins + @uneven(usual) })
}

// When the player will next do something, if it's left alone.
pub fn StandIn.next_event(self) -> MonotonicTime? {
  job = @jobs.first() else return @playing?.ends
  min(job.due, @playing?.ends else job.due)
}

// Does the earliest thing that's due by `now`, if there is one, and says what that was.
pub fn StandIn.next_reply(edit self, now: MonotonicTime) -> Reply? {
  due = try @next_event()
  if due > now { return none }
  if @playing?.ends == due { return :ended((try @playing.take()).name) }

  job = try @jobs.pop_front()
  @carry_out(job.command else return :refused, due)
}

fn StandIn.carry_out(edit self, command: Command, now: MonotonicTime) -> Reply {
  match command {
    :load(name, length) if length > 0s => @cued = Cued { name, length }
    :start(name) if @cued is some(cued) and cued.name == name => {
      if @playing.take() is some(interrupted) {
        // The start gets its own reply, straight after this one.
        @jobs.push_front(Job { command, due: now })
        return :cut(interrupted.name)
      }

      @playing = Playing { name, ends: now + cued.length + @uneven(@habits.overrun) }
      @cued = none
    }
    :fade(name) if @playing?.name == name => @playing = none
    else => return :refused
  }

  :done(command.verb(), command.item())
}

fn StandIn.uneven(edit self, usual: Duration) -> Duration {
  per_mille = @habits.jitter * 10
  usual + usual / 1000 * @rng.between(-per_mille, per_mille)
}
