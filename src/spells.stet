// Finds the spells in which the line was overloaded.
import ./packets { Reading, Tension, Time }
import ./peaks { Doubt, Peak }
import ./timeline { Window }

// A spell has a reading above `limit`, and lasts while the readings stay above `release`.
pub data Thresholds { limit: Tension, release: Tension } where release <= limit

pub data Spell { first: Time, last: Time, highest: Reading, doubt: Doubt? }

pub fn Spell.peak(self) -> Peak {
  if @doubt is some(reason) { :unknown(@highest, reason) } else { :exact(@highest) }
}

// Takes a flight's readings and gaps in order of time, and returns each spell as it ends. To see
// whether the window cuts a spell short, it needs a reading from outside each edge too.
pub data Finder {
  thresholds: Thresholds,
  window: Window,
  run: Spell? = none,           // the readings above `release` so far, which may not pass `limit`
  doubt_before: Doubt? = none,  // why a run that began now might really have begun earlier
}

pub fn Finder.add(edit self, reading: Reading) -> Spell? {
  if reading.tension <= @thresholds.release { return @end_run(none) }
  if not @window.has(reading.time) { return @end_run(:window) }

  if edit @run is some(run) {
    run.last = reading.time
    if reading.tension > run.highest.tension { run.highest = reading }
  } else {
    @run = Spell { first: reading.time, last: reading.time, highest: reading, doubt: @doubt_before }
  }

  none
}

// The doubt is about the spells on both sides of whatever ended the run.
pub fn Finder.end_run(edit self, doubt: Doubt?) -> Spell? {
  @doubt_before = doubt
  run = try @run.take()
  if run.highest.tension <= @thresholds.limit { return none }
  Spell { ..run, doubt: graver(run.doubt, doubt) }
}

table graver(a: Doubt?, b: Doubt?) -> Doubt? {
  some(:missing) | _    => :missing
  _              | none => a
  _              | _    => b
}
