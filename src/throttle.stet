// Decides how much to slow an importer, from the backlog of segments that await merging.

// Importers run freely up to `free_backlog`. Past that, each pauses before it publishes, for a time
// that approaches `longest_pause`. At `max_backlog` they wait for a merge to end.
pub data Throttle {
  free_backlog: Size = 20,
  max_backlog: Size = 60,
  longest_pause: Duration = 100ms,
} where free_backlog < max_backlog and longest_pause >= 0s

// Returns how long to pause. It grows with the square of the excess, so a brief burst costs little,
// while a lasting one settles at the pace that the mergers can keep.
pub fn Throttle.pause(self, backlog: Size) -> Duration {
  claim 0s <= result <= @longest_pause
  claim if backlog <= @free_backlog { result == 0s }
  claim if backlog >= @max_backlog { result == @longest_pause }

  span = i128(@max_backlog - @free_backlog)
  excess = i128(backlog.clamp(@free_backlog, @max_backlog) - @free_backlog)
  micros = i128(@longest_pause.micros()) * excess / span * excess / span
  Duration.checked_from_micros(Int(micros)) else panic("a part of a Duration is a Duration")
}

pub proof fn pauses_grow_with_the_backlog(throttle: Throttle, less: Size, more: Size) {
  require less <= more

  claim throttle.pause(less) <= throttle.pause(more)
}
