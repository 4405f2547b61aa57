// Finds the spells in which the line was overloaded.
part proofs/spells

import ./charts { Chart }
import ./packets { Reading, Tension, Time }
import ./peaks { Doubt, Peak }
import ./timeline { past_clock, whole_flight, Window }

// A spell has a reading above `limit`, and lasts while the readings stay above `release`.
pub data Thresholds { limit: Tension, release: Tension } where release <= limit

pub data Spell { first: Time, last: Time, highest: Reading, doubt: Doubt? }

pub fn Spell.peak(self) -> Peak {
  if @doubt is some(reason) { :unknown(@highest, reason) } else { :exact(@highest) }
}

// Takes a flight's readings and gaps in order of time, and returns each spell as it ends. To see
// whether the window cuts a spell short, it needs a reading from outside each edge too.
pub data Finder {
  thresholds: Thresholds,
  window: Window,
  run: Spell? = none,           // the readings above `release` so far, which may not pass `limit`
  doubt_before: Doubt? = none,  // why a run that began now might really have begun earlier
}

pub fn Finder.add(edit self, reading: Reading) -> Spell? {
  if reading.tension <= @thresholds.release { return @end_run(none) }
  if not @window.has(reading.time) { return @end_run(:window) }

  if edit @run is some(run) {
    run.last = reading.time
    if reading.tension > run.highest.tension { run.highest = reading }
  } else {
    @run = Spell { first: reading.time, last: reading.time, highest: reading, doubt: @doubt_before }
  }

  none
}

// The doubt is about the spells on both sides of whatever ended the run.
pub fn Finder.end_run(edit self, doubt: Doubt?) -> Spell? {
  @doubt_before = doubt
  run = try @run.take()
  if run.highest.tension <= @thresholds.limit { return none }
  Spell { ..run, doubt: graver(run.doubt, doubt) }
}

table graver(a: Doubt?, b: Doubt?) -> Doubt? {
  some(:missing) | _    => :missing
  _              | none => a
  _              | _    => b
}

// ## Terms for claims

// A window of a flight, with the thresholds that it's judged by.
pub spec data View { chart: Chart, thresholds: Thresholds, window: Window }

// Whether these are a spell's ends and its highest reading, whatever its doubt.
pub spec fn View.has_spell(self, spell: Spell) -> Bool {
  @begins_run(spell)
    and not @is_in_run(@chart.next(spell.last))
    and spell.highest.tension > @thresholds.limit
}

// The doubt about a spell of a flight that isn't disputed.
pub spec fn View.doubt_about(self, spell: Spell) -> Doubt? {
  before = @chart.previous(spell.first)
  after = @chart.next(spell.last)
  if @chart.at(before) is :missing or @chart.at(after) is :missing { return :missing }
  if @is_above_release(before) or @is_above_release(after) { :window } else { none }
}

// Whether these are a run's readings from its first on, with the earliest of the highest.
spec fn View.begins_run(self, run: Spell) -> Bool {
  @is_in_run(run.first)
    and @is_in_run(run.last)
    and not @is_in_run(@chart.previous(run.first))
    and run.first <= run.highest.time <= run.last
    and @chart.at(run.highest.time) == :reading(run.highest.tension)
    and every time in run.first..=run.last {
      match @chart.at(time) {
        :reading(tension) => @thresholds.release < tension <= run.highest.tension
          and if time < run.highest.time { tension < run.highest.tension }
        :missing => false
        :blank => true
      }
    }
}

spec fn View.is_in_run(self, time: Int) -> Bool {
  @window.from <= time <= @window.to and @is_above_release(time)
}

spec fn View.is_above_release(self, time: Int) -> Bool {
  @chart.at(time) is :reading(tension) and tension > @thresholds.release
}
