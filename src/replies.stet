// Words every reply. README.md describes the protocol.
import ./packets { Newtons, Reading, Seconds, Tension, Time, TotalTime }
import ./peaks { Peak }
import ./protocol { Invalid, Request, Verb }
import ./spells { Spell, Thresholds }
import ./state { Conflict, Flight }
import ./timeline { Gap, Window }
import ./verdicts { Verdict }

// A reply gives a refusal by its name.
pub type Refusal = conflict | no_such_flight | busy | down

pub type Outcome = ok(Text) | refused(Refusal)

// ## Whole replies

pub fn reply(request: Request, outcome: Outcome) -> Text {
  match outcome {
    :ok(answer) => "OK {subject(request)} {answer}\n"
    :refused(reason) => "ERR {subject(request)} {reason.name}\n"
  }
}

pub fn invalid_reply(verb: Verb, part: Invalid) -> Text { "ERR {verb.word} invalid {part.name}\n" }

// Replies can be lost, repeated and reordered too, so each one begins with this.
pub fn subject(request: Request) -> Text {
  match request {
    :report(flight, :packet(packet)) => "DATA {flight} {packet.sequence}"
    :report(flight, :end(total)) => "END {flight} {total}"
    :ask(flight, :status) => "STATUS {flight}"
    :ask(flight, :peak(window)) => "PEAK {flight} {window_text(window)}"
    :ask(flight, :record(window)) => "RECORD {flight} {window_text(window)}"
    :ask(flight, :gaps(window)) => "GAPS {flight} {window_text(window)}"
    :ask(flight, :spells(thresholds, window)) =>
      "SPELLS {flight} {thresholds_text(thresholds)} {window_text(window)}"
    :load(flights, thresholds, window) =>
      "LOAD {flights.join(",")} {thresholds_text(thresholds)} {window_text(window)}"
  }
}

fn thresholds_text(thresholds: Thresholds) -> Text {
  "{tension_text(thresholds.limit)} {tension_text(thresholds.release)}"
}

fn window_text(window: Window) -> Text {
  to = if window.to == packets.max_time { "end" } else { time_text(window.to) }
  "{time_text(window.from)} {to}"
}

// ## Answers

pub fn status_text(flight: Flight) -> Text {
  expected = if flight.total is some(total) { "{total}" } else { "?" }
  text = "{stage(flight)} packets={flight.packets}/{expected} readings={flight.readings}"
  if flight.is_disputed { "{text} {cause_text(flight.first_conflict)}" } else { text }
}

fn stage(flight: Flight) -> Str {
  if flight.is_disputed { "disputed" } else { flight.stage().name }
}

fn cause_text(first_conflict: Conflict?) -> Text {
  conflict = first_conflict else return "first_conflict=unknown was=unknown"
  message = match conflict.message {
    :packet(sequence) => "DATA:{sequence}"
    :end(total) => "END:{total}"
  }

  "first_conflict={message} was={conflict.stage_before.name}"
}

// A lower bound has a label of its own, so that a script can't take it for the peak.
pub fn peak_text(peak: Peak) -> Text {
  match peak {
    :exact(highest) => "exact peak={reading_text(highest)}"
    :unknown(highest, reason) => "unknown lower_bound={reading_text(highest)} reason={reason.name}"
  }
}

fn reading_text(highest: Reading?) -> Text {
  reading = highest else return "none"
  "{tension_text(reading.tension)} at={time_text(reading.time)}"
}

pub fn verdict_text(verdict: Verdict) -> Text {
  match verdict {
    :unknown(reason) => "unknown reason={reason.name}"
    :exceeded_at_least(figures) =>
      "exceeded min_spells={figures.spells} min_seconds={total_time_text(figures.duration)}"
    :exceeded(figures) =>
      "exceeded spells={figures.spells} seconds={total_time_text(figures.duration)}"
    :within => "within"
    :no_readings => "no_readings"
  }
}

// ## Listings

// `lines` has the page's lines, each with its newline.
pub fn page_text(flight: Flight, lines: Str, next: Time?) -> Text {
  last_line: Text = if next is some(time) { "next {time_text(time)}" } else { "done" }
  "{stage(flight)}\n{lines}{last_line}"
}

pub fn reading_line(reading: Reading) -> Text {
  "{time_text(reading.time)} {tension_text(reading.tension)}"
}

pub fn gap_line(gap: Gap) -> Text {
  last = if gap.last is some(sequence) { "{sequence}" } else { "?" }
  after = gap.after.map(time_text) else "start"
  before = gap.before.map(time_text) else "end"
  "gap packets={gap.first}..{last} after={after} before={before}"
}

pub fn spell_line(spell: Spell) -> Text {
  "spell first={time_text(spell.first)} last={time_text(spell.last)} {peak_text(spell.peak())}"
}

// ## Numbers

pub fn time_text(time: Time) -> Text { Seconds.units(time).text().without_trailing_zeros() }

pub fn total_time_text(total: TotalTime) -> Text {
  "{total / 1_000_000_000}.{Int(total % 1_000_000_000).zero_pad(9)}".without_trailing_zeros()
}

pub fn tension_text(tension: Tension) -> Text {
  Newtons.units(tension.units).text().without_trailing_zeros()
}
