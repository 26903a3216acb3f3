// What a set of findings says about a signal path. A component is known here by its position, which
// counts from 0 in the order that the signal passes through. The page uses this too, to show what a
// finding would do before it's recorded.

pub type Signal = good | bad

// How the signal looked after the component at `position`.
pub data Reading { position: Size, signal: Signal }

// The components from `start` up to `end`, which is left out. It's empty unless `start < end`.
pub data Stretch { start: Int, end: Int } where start >= 0 and end >= 0

pub fn Stretch.has(self, position: Int) -> Bool { @start <= position < @end }

pub fn Stretch.size(self) -> Int { max(0, @end - @start) }

// A good signal has come safely through every component so far. A bad one was spoiled before it
// reached any of those that follow.
pub fn Reading.clears(self, position: Int) -> Bool {
  match @signal {
    :good => position <= @position
    :bad => position > @position
  }
}

// The components after the last good reading, up to and including the first bad one, on a path that
// has `length` of them.
pub fn suspects(length: Size, readings: [Reading]) -> Stretch {
  claim every position: Int {
    result.has(position)
      == (0 <= position < length and every reading in readings { not reading.clears(position) })
  }

  var start = 0, end = Int(length)
  for reading in readings {
    match reading.signal {
      :good => start = max(start, reading.position + 1)
      :bad => end = min(end, reading.position + 1)
    }
  }

  Stretch { start, end }
}

// A signal that has gone bad can't be good at the same point, or further on.
pub fn Reading.contradicts(self, other: Reading) -> Bool {
  match (@signal, other.signal) {
    (:good, :bad) => @position >= other.position
    (:bad, :good) => @position <= other.position
    else => false
  }
}

pub fn is_contradictory(readings: [Reading]) -> Bool {
  claim result == any a in readings {
    any b in readings { a.contradicts(b) }
  }

  first_bad = readings.filter(it => it.signal is :bad).min_by(it => it.position) else return false
  readings.any(reading => reading.contradicts(first_bad))
}

// The component to measure after next, or none if there's nothing left to narrow down.
pub fn Stretch.midpoint(self) -> Int? {
  if @size() < 2 { none } else { @start + (@size() - 2) / 2 }
}

// ## What this means for the people who rely on it

// If one component is broken and every reading is right, that component is never cleared, and the
// architect is never called in.
pub proof fn the_culprit_stays_suspect(length: Size, readings: [Reading], broken: Size) {
  require broken < length
  require every reading in readings { (reading.signal is :bad) == (reading.position >= broken) }
  claim suspects(length, readings).has(broken)
  claim not is_contradictory(readings)
}

// Nobody is blamed on evidence that contradicts itself.
pub proof fn a_contradiction_blames_nobody(length: Size, readings: [Reading], position: Int) {
  claim if is_contradictory(readings) { not suspects(length, readings).has(position) }
}

// Whichever way the suggested measurement turns out, it leaves at least one suspect, and at most
// half of them, rounded up.
pub proof fn the_midpoint_halves(stretch: Stretch) {
  claim (stretch.midpoint() is none) == (stretch.size() < 2)
  claim if stretch.midpoint() is some(middle) {
    1 <= middle + 1 - stretch.start <= (stretch.size() + 1) / 2
      and 1 <= stretch.end - (middle + 1) <= (stretch.size() + 1) / 2
  }
}
