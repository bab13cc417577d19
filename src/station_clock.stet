// The news goes by the wall clock, but delays and lengths mustn't change when that clock is set. So
// this clock runs steadily, and only follows a jump when it's asked to and can say how far it went.

const smallest_jump = 10ms

pub type StationClock { wall: Moment, ticks: MonotonicTime }

pub fn StationClock.new() -> StationClock {
  StationClock { wall: Clock.now(), ticks: Clock.monotonic() }
}

pub fn StationClock.now(self) -> Moment { @wall + (Clock.monotonic() - @ticks) }

// Catches up with the wall clock if it has been set, or the machine has slept.
pub fn StationClock.follow_jump(edit self) -> Duration? {
  // With a reading on each side, a pause of this process isn't taken for a jump.
  before = @now()
  wall = Clock.now()
  after = @now()
  if before - smallest_jump < wall < after + smallest_jump { return none }

  @wall += wall - after
  wall - after
}
