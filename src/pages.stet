// One datagram's worth of a listing. A page ends with the time at which the next one begins, so the
// server remembers nothing between pages, and a lost one can simply be asked for again.
import ./packets { Reading, Time }
import ./protocol { tension_text, time_text }
import ./timeline { Gap }

// With its first and last lines, a reply stays within 1,400 bytes and isn't fragmented.
const max_body_size = 1_200

pub type Page { body: Text = "", next: Time? = none }

pub fn Page.new() -> Page { Page {} }

pub fn Page.is_full(self) -> Bool { @next is not none }

pub fn Page.add_reading(edit self, reading: Reading) {
  @add_line("{time_text(reading.time)} {tension_text(reading.tension)}", reading.time)
}

pub fn Page.add_gap(edit self, gap: Gap) {
  last = if gap.last is some(sequence) { "{sequence}" } else { "?" }
  after = gap.after.map(time_text) else "start"
  before = gap.before.map(time_text) else "end"
  @add_line("gap packets={gap.first}..{last} after={after} before={before}", gap.earliest())
}

fn Page.add_line(edit self, line: Str, time: Time) {
  if @is_full() { return }
  if @body.size + line.size < max_body_size { @body.add("{line}\n") } else { @next = time }
}

pub fn Page.text(self) -> Text {
  @body + if @next is some(time) { "next {time_text(time)}" } else { "done" }
}
