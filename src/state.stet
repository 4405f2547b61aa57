// The saved flights, and the rules that every change to them has to follow.
import server/saved_state
import server/store
import ./packets { Packet, Sequence }

const name_characters =
  ascii_set_where(c => c is 'a'..='z' | 'A'..='Z' | '0'..='9' | '-' | '_' | '.')

pub type FlightName = Text where 1 <= it.size <= 64 and it.bytes.all(c => name_characters.has(c))

// What the sensor sends.
pub type Message = packet(Packet)

// A conflict is a message that contradicts an earlier one.
pub type Receipt = stored | duplicate | conflict

pub type State { packets: store.Table<(Text, Sequence), Packet, store.OnDisk> = store.Table() }

pub State is store.Tables

pub const database = saved_state.Database<State>.new()

pub State is saved_state.Stored {
  // This runs after every change, and nothing is saved if a rule is broken.
  fn rules(before: State, after: State, edit tx: saved_state.Tx) {
    packets_are_fixed = after.packets.all_old_rows(before.packets, _ => false)
    tx.guard_rule("a packet is never changed or removed", packets_are_fixed)
  }
}

pub fn State.receive(edit self, name: FlightName, message: Message) -> Receipt {
  match message {
    :packet(packet) => @add_packet(name, packet)
  }
}

fn State.add_packet(edit self, name: FlightName, packet: Packet) -> Receipt {
  if @packets.get((name, packet.sequence)) is some(held) {
    return if held == packet { :duplicate } else { :conflict }
  }

  @packets.insert((name, packet.sequence), packet)
  :stored
}
