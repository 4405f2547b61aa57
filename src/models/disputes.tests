// A plain model of which messages dispute a flight. It calls nothing of the server's.
import ../helpers/in_memory { ask, received, seconds }
import ./flights { Small }

type Instant = Int where 0 <= it <= 12

// Two readings, at `start` and one nanosecond later, or an end.
type Stray = packet(number: Small, start: Instant, load: Bool) | end(total: Small)

// Whether no sensor could have sent both, or the first at all.
fn contradict(a: Stray, b: Stray) -> Bool {
  match (a, b) {
    (:end(_), :end(_)) => a != b
    (:packet(number, _, _), :end(total)) => number >= total
    (:end(_), :packet(_, _, _)) => false
    (:packet(number, start, _), :packet(other, other_start, _)) => {
      has_room = other <= number or other_start >= start + 1 + (other - number)
      start < number or (number == other and a != b) or not has_room
    }
  }
}

fn stray_datagram(stray: Stray) -> Text {
  match stray {
    :packet(number, start, load) =>
      "DATA k {number} {seconds(start)} {seconds(1)} 1 {if load { 1 } else { 2 }}"
    :end(total) => "END k {total}"
  }
}

test "a flight is disputed exactly if its messages contradict each other" (strays: [Stray; 3]) {
  datagrams = strays.map(stray_datagram)
  saved = received(datagrams.map(datagram => datagram[..]))
  expect ask(saved, "STATUS k").starts_with("disputed")
    == strays.any(a => strays.any(b => contradict(a, b)))
}

// The stage of a flight that has these messages, which agree.
fn stage_after(strays: [Stray]) -> Str {
  some(:end(total)) = strays.first_where(stray => stray is :end(_)) else return "open"
  for number in 0..total {
    if not strays.any(stray => stray is :packet(sent, _, _) and sent == number) {
      return "incomplete"
    }
  }

  "complete"
}

// The words that should follow the counts in the status of a flight that was sent these messages.
fn cause_of_dispute(strays: [Stray]) -> Text {
  for at, stray in strays {
    so_far = strays[..at + 1]
    if not so_far.any(a => so_far.any(b => contradict(a, b))) { continue }
    message = match stray {
      :packet(number, _, _) => "DATA:{number}"
      :end(total) => "END:{total}"
    }

    return "first_conflict={message} was={stage_after(strays[..at])}"
  }

  ""
}

test "whatever arrives, a status names the first conflict and the stage before it, if any" (
  strays: [Stray; 6],
) {
  datagrams = strays.map(stray_datagram)
  for count in 1..=strays.size {
    status = ask(received(datagrams[..count].map(datagram => datagram[..])), "STATUS k")
    expect status.words().list()[3..].join(" ") == cause_of_dispute(strays[..count])
  }
}
