// One datagram's worth of a listing. A page ends with the time at which the next one begins, so the
// server remembers nothing between pages, and a lost one can simply be asked for again.
import ./packets { Reading, Time }
import ./replies
import ./spells { Spell }
import ./state { Flight }
import ./timeline { Gap }

// With its first and last lines, and one gap more, a reply stays within 1,400 bytes and isn't
// fragmented.
pub const max_body_size = 1_200

// A listing of spells has two tensions more in its first line.
pub const max_spells_body_size = max_body_size - 2 * " -999999999.999".size

pub type Line = reading(Reading) | gap(Gap) | spell(Spell)

pub type Page {
  max_size: Size,
  body: Text = "",
  pub readonly lines: ProofOnly<List<Line>> = proof_only([]),
  pub readonly next: Time? = none,
}
  claim @body.is_empty() == (@lines.size == 0)
  claim @body.bytes == @lines.flat_map(line => line.text().bytes + ['\n'])

pub fn Page.new(max_size: Size) -> Page {
  claim result.lines == [] and result.next is none

  Page { max_size }
}

pub fn Page.is_full(self) -> Bool { @next is not none }

pub fn Page.add(edit self, line: Line) {
  claim @follows(old self, line)

  if @is_full() { return }
  text = line.text()

  // No line is near the limit. But if one didn't fit on an empty page, paging would never end.
  fits = @body.is_empty() or @body.size + text.size < @max_size

  // No page can begin after the clock has run out, so a gap that's there goes on this one.
  if not fits and line.earliest() is some(time) {
    @next = time
  } else {
    @body.add("{text}\n")
    @lines = proof_only(@lines + [line])
  }
}

pub fn Page.text(self, flight: Flight) -> Text { replies.page_text(flight, @body, @next) }

fn Line.text(self) -> Text {
  match self {
    :reading(reading) => replies.reading_line(reading)
    :gap(gap) => replies.gap_line(gap)
    :spell(spell) => replies.spell_line(spell)
  }
}

fn Line.earliest(self) -> Time? {
  match self {
    :reading(reading) => reading.time
    :gap(gap) => gap.earliest()
    :spell(spell) => spell.first
  }
}

// ## Terms for claims

pub spec fn Line.first_time(self) -> Int {
  match self {
    :reading(reading) => reading.time
    :gap(gap) => gap.first_time()
    :spell(spell) => spell.first
  }
}

pub spec fn Line.last_time(self) -> Int {
  match self {
    :reading(reading) => reading.time
    :gap(gap) => gap.last_time()
    :spell(spell) => spell.last
  }
}

// Whether this is `before` with the line added, or else left for the next page. An empty page
// always has room.
pub spec fn Page.follows(self, before: Page, line: Line) -> Bool {
  if before.next is not none { return @next == before.next and @lines == before.lines }
  match @next {
    none => @lines == before.lines + [line]
    some(time) => time == line.first_time() and @lines == before.lines and @lines.size > 0
  }
}
