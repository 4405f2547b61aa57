// The saved flights, and the rules that every change to them has to follow.
import server/saved_state
import server/store
import ./packets { Packet, Sequence }

const name_characters =
  ascii_set_where(c => c is 'a'..='z' | 'A'..='Z' | '0'..='9' | '-' | '_' | '.')

pub type FlightName = Text where 1 <= it.size <= 64 and it.bytes.all(c => name_characters.has(c))

// What the sensor sends.
pub type Message = packet(Packet)

// A conflict is a message that contradicts an earlier one.
pub type Receipt = stored | duplicate | conflict

pub data Flight {
  packets: Size = 0,
  readings: Size = 0,

  // After a conflict, there's no telling which of the sensor's messages were right.
  is_disputed: Bool = false,
}

pub type State {
  flights: store.Table<Text, Flight> = store.Table(),
  packets: store.Table<(Text, Sequence), Packet, store.OnDisk> = store.Table(),
}

pub State is store.Tables

pub const database = saved_state.Database<State>.new()

pub State is saved_state.Stored {
  // This runs after every change, and nothing is saved if a rule is broken.
  fn rules(before: State, after: State, edit tx: saved_state.Tx) {
    packets_are_fixed = after.packets.all_old_rows(before.packets, _ => false)
    tx.guard_rule("a packet is never changed or removed", packets_are_fixed)

    disputes_last = after.flights.all_changes(before.flights, (_, was, now) => {
      was?.is_disputed != true or now?.is_disputed == true
    })

    tx.guard_rule("a disputed flight stays disputed", disputes_last)
  }
}

pub fn State.flight(self, name: FlightName) -> Flight? { @flights.get(name) }

// A flight begins with whichever of its messages arrives first.
pub fn State.receive(edit self, name: FlightName, message: Message) -> Receipt {
  var flight = @flights.get(name) else Flight {}
  receipt = match message {
    :packet(packet) => @add_packet(name, edit flight, packet)
  }

  if receipt is :conflict { flight.is_disputed = true }
  if @flights.get(name) != flight { @flights.put(name, flight) }
  receipt
}

fn State.add_packet(edit self, name: FlightName, edit flight: Flight, packet: Packet) -> Receipt {
  key = (name, packet.sequence)
  if @packets.get(key) is some(held) {
    return if held == packet { :duplicate } else { :conflict }
  }

  before = @packets.all().under(name).before(key).reversed().limit(1).values().pop()
  after = @packets.all().under(name).after(key).limit(1).values().pop()
  if not packets.fits_between(before, packet, after) { return :conflict }

  @packets.insert(key, packet)
  flight.packets += 1
  flight.readings += packet.samples.size
  :stored
}
