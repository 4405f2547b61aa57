// Why a finder returns each of a window's spells, and nothing else.
part of spells

// Whether the finder has taken in what the chart has before `time`. It needn't know what came
// before the last reading that's ahead of the window.
pub spec fn Finder.is_at(self, view: View, time: Int) -> Bool {
  opaque

  latest = view.chart.previous(time)
  @thresholds == view.thresholds and @window == view.window and time >= 0 and match @run {
    some(run) => view.begins_run(run)
      and run.last == latest
      and run.doubt == view.doubt_from(view.chart.previous(run.first))
    none => not view.is_in_run(latest)
      and (@doubt_before == view.doubt_from(latest) or time <= view.chart.previous(@window.from))
  }
}

spec fn View.doubt_from(self, time: Int) -> Doubt? {
  if @chart.at(time) is :missing { return :missing }
  if @is_above_release(time) { :window } else { none }
}

// A finder that's at `time` has returned every spell that begins before this.
pub spec fn Finder.done_until(self, time: Int) -> Int {
  if @run is some(run) { run.first } else { time }
}

// Whether `found` is the only spell that begins from one time until another.
pub spec fn View.has_only(self, found: Spell?, from: Int, until: Int) -> Bool {
  from <= until
    and (every time in from..until { @chart.at(time) is not :missing })
    and (if found is some(spell) {
      @has_spell(spell)
        and spell.doubt == @doubt_about(spell)
        and from <= spell.first
        and spell.last < until
    })
    and every other: Spell {
      if @has_spell(other) and from <= other.first < until {
        found is some(spell) and Spell { ..other, doubt: spell.doubt } == spell
      }
    }
}

// A walk takes the packets that it skips for a gap, which is forgotten before the window begins.
pub proof fn finder_skips_ahead(
  before: Finder,
  after: Finder,
  ended: Spell?,
  view: View,
  time: Time,
) {
  require before.is_at(view, 0), before.after_ending(:missing) == (after, ended)
  require time < view.window.from, view.chart.at(time) is :reading(_)

  claim before.run is none and after.is_at(view, time)
}

// These two return what a call leaves of the finder, and its result.
pub spec fn Finder.after_ending(self, doubt: Doubt?) -> (Finder, Spell?) {
  var finder = self
  ended = finder.end_run(doubt)
  (finder, ended)
}

pub spec fn Finder.after_adding(self, reading: Reading) -> (Finder, Spell?) {
  var finder = self
  ended = finder.add(reading)
  (finder, ended)
}

pub proof fn finder_passes_gap(
  before: Finder,
  after: Finder,
  ended: Spell?,
  view: View,
  from: Int,
  until: Int,
) {
  require before.is_at(view, from), from < until, view.chart.is_all(:missing, from, until)
  require before.after_ending(:missing) == (after, ended)

  claim after.is_at(view, until)
  claim view.has_only(ended, before.done_until(from), from)
}

pub proof fn finder_finishes(before: Finder, after: Finder, ended: Spell?, view: View, time: Int) {
  require before.is_at(view, time),
    time <= past_clock,
    view.chart.is_all(:blank, time, past_clock + 1)
  require before.after_ending(none) == (after, ended)

  claim view.has_only(ended, before.done_until(time), time)
}

pub proof fn finder_leaves_window(finder: Finder, view: View, time: Int) {
  require finder.is_at(view, time + 1), time > view.window.to, view.chart.at(time) is :reading(_)

  claim finder.run is none
}

pub proof fn finder_passes_reading(
  before: Finder,
  after: Finder,
  ended: Spell?,
  view: View,
  reading: Reading,
) {
  spec time = reading.time

  require before.is_at(view, time), view.chart.at(time) == :reading(reading.tension)
  require before.after_adding(reading) == (after, ended)

  claim after.is_at(view, time + 1)
  claim view.has_only(ended, before.done_until(time), after.done_until(time + 1))
}

// Whatever fills the gaps, a spell that's in no doubt stays as it is, and no window cuts it.
pub proof fn sure_spell_is_whole(spell: Spell, view: View, whole: Chart) {
  require view.has_spell(spell), view.doubt_about(spell) is none, view.chart.is_part_of(whole)

  claim View { chart: whole, thresholds: view.thresholds, window: whole_flight }.has_spell(spell)
}

// A window that begins with one of this window's spells or gaps has the same spells from there on.
pub proof fn later_window_agrees(spell: Spell, view: View, from: Time) {
  require view.window.from < from <= view.window.to
  require view.chart.at(from) is :missing or not view.is_in_run(view.chart.previous(from))

  claim View { ..view, window: Window { from, to: view.window.to } }.has_spell(spell)
    == (view.has_spell(spell) and spell.first >= from)
}
