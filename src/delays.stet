// Learns how long the player takes to carry out each kind of command.
import ./protocol { Verb }

// Few enough to follow a player that slows down during the night.
const samples_kept = 15

// Covers this program's own delay in waking up, even if the player is perfectly steady.
const wake_allowance = 20ms

// Keys are aimed by the typical delay, and room is left for the slow one.
pub type Pace = typical | slow

pub type Elapsed = Duration where it >= 0s

// `samples` has the latest measurements, oldest first.
pub type Estimate {
  samples: List<Elapsed> = [],
  pub readonly typical: Elapsed,
  pub readonly slow: Duration,
}
  claim @typical <= @slow

fn Estimate.guess(typical: Elapsed) -> Estimate { Estimate { typical, slow: typical * 2 } }

// Both figures go by rank and not by the mean, so that one stall doesn't make every later key
// early.
fn Estimate.learn(edit self, took: Elapsed) {
  if @samples.size == samples_kept { @samples.remove(0) }
  @samples.push(took)

  sorted = @samples.sorted()
  last = sorted.size - 1
  high = sorted[last * 9 / 10]
  @typical = sorted[last / 2]
  @slow = high + high / 4 + wake_allowance
}

pub fn Estimate.spread(self) -> Duration { @slow - @typical }

pub fn Estimate.at(self, pace: Pace) -> Duration {
  match pace {
    :typical => @typical
    :slow => @slow
  }
}

pub type Delays {
  pub readonly load: Estimate,
  pub readonly start: Estimate,
  pub readonly fade: Estimate,
}

// The first measurement of each command replaces its guess.
pub fn Delays.new() -> Delays {
  Delays { load: Estimate.guess(1s), start: Estimate.guess(250ms), fade: Estimate.guess(2s) }
}

pub fn Delays.learn(edit self, verb: Verb, took: Elapsed) {
  match verb {
    :load => @load.learn(took)
    :start => @start.learn(took)
    :fade => @fade.learn(took)
  }
}
