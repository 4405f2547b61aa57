// Answers one datagram. A message from the sensor is confirmed only once it's safely on disk, and a
// query sees only what's on disk.
import semaphore { Semaphore }
import tasks
import server/rules
import server/saved_state
import server/store
import ./protocol { Request }
import ./queries
import ./replies { Outcome }
import ./state { database, FlightName, Message, Receipt, State }

const save_timeout = 10s

// Slow queries that piled up would take every task, and the sensor's packets would be dropped.
pub const max_queries_at_once = 32
pub shared port Queries = Semaphore

// Returns none for anything but a request. Two servers that replied to each other's errors would
// never stop.
pub fn reply_to(datagram: [u8]) -> Text? {
  // Nothing on the way from a datagram to its reply confirms a message that `save` didn't.
  claim if result is some(text) and text.starts_with("OK") {
    any protocol.parse(_, bytes) returned request {
      bytes == datagram and if request is :report(flight, message) { was_saved(flight, message) }
    }
  }

  // Only the parser, which sees nothing that's saved, can call a request invalid. One that it
  // accepts gets a reply that names it, whatever the answer is.
  claim if result is some(text) {
    every protocol.parse(_, _) returned request {
      text.starts_with("OK {replies.subject(request)} ")
        or text.starts_with("ERR {replies.subject(request)} ")
    }
  }

  verb = try protocol.verb_of(datagram)
  request = protocol.parse(verb, datagram) catch part { return replies.invalid_reply(verb, part) }

  // If a change can't read a row, the store stops its task. That mustn't be the one that replies.
  outcome = tasks.isolated(() => carry_out(request)) catch e {
    // A shutdown cancels the queries that are still running.
    if not tasks.is_canceled() { Log.line("a request failed: {e}") }
    Outcome.refused(:down)
  }

  replies.reply(request, outcome)
}

fn carry_out(request: Request) -> Outcome {
  claim if succeeds and result is :ok(_) and request is :report(flight, message) {
    was_saved(flight, message)
  }

  match request {
    :report(flight, message) => save(flight, message)
    :ask(flight, query) => ask(saved => queries.answer(saved, flight, query))
    :load(flights, thresholds, window) =>
      ask(saved => queries.answer_load(saved, flights, thresholds, window))
  }
}

fn save(flight: FlightName, message: Message) -> Outcome {
  // A message is confirmed only once the store has finished a change that didn't refuse it.
  claim if succeeds and result is :ok(_) { was_saved(flight, message) }

  // A shutdown waits for this, since the sensor may never send the message again.
  receipt = tasks.uncanceled(save_timeout, () => {
    database.change(rules.no_caller(), (draft, _) => draft.receive(flight, message))
  })

  match receipt {
    :stored | :duplicate => :ok(receipt.name)
    :conflict => :refused(:conflict)
  }
}

fn ask(query: fn(State) -> Text?) -> Outcome {
  answer = semaphore.with_permit(Queries, 0s, () => {
    store.read_state(database.state(), query)
  }) catch tasks.CancelReason(:timed_out) {
    return :refused(:busy)
  }

  :ok(answer else return :refused(:no_such_flight))
}

// ## Terms for claims

// Whether this flight accepted this message, and the store finished a change with that receipt.
spec fn was_saved(flight: FlightName, message: Message) -> Bool {
  any saved_state.Database<State>.change<Receipt>(_, _) returned receipt {
    receipt is not :conflict
      and any State.receive(_, name, received) returned given {
        name == flight and received == message and given == receipt
      }
  }
}
