// Answers one datagram. A message from the sensor is confirmed only once it's safely on disk.
import tasks
import server/rules
import ./protocol
import ./state { database, FlightName, Message }

const save_timeout = 10s

// Returns none for anything but a request. Two servers that replied to each other's errors would
// never stop.
pub fn reply_to(datagram: [u8]) -> Text? {
  verb = try protocol.verb_of(datagram)
  request = protocol.parse(verb, datagram) catch part {
    return "ERR {verb.word} invalid {part.name}\n"
  }

  // Replies can be reordered too, so each says which request it answers.
  subject = match request.message {
    :packet(packet) => "{verb.word} {request.flight} {packet.sequence}"
  }

  receipt = save(request.flight, request.message) catch e {
    Log.line("can't save a message: {e}")
    return "ERR {subject} down\n"
  }

  match receipt {
    :stored | :duplicate => "OK {subject} {receipt.name}\n"
    :conflict => "ERR {subject} conflict\n"
  }
}

// A shutdown waits for this, since the sensor may never send the message again.
fn save(flight: FlightName, message: Message) -> state.Receipt {
  tasks.uncanceled(save_timeout, () => {
    database.change(rules.no_caller(), (draft, _) => draft.receive(flight, message))
  })
}
