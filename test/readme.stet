// Runs README.md's examples and helpers against the built server. Only their port is changed.
import exec
import net
import tasks
import ./client { expect_reply, receive, send, server_port, with_server }
import ./link { Exchange, Fate, with_link }
import ./shell { readme_block, readme_blocks, run_bash }

fn run_with_helpers(port: net.Port, commands: Str) -> exec.RunResult {
  ask = readme_block("ask() \{").replace("/9000", "/{port}")
  record = readme_block("record() \{")
  run_bash("{ask}{record}{commands}")
}

fn expect_record(port: net.Port, flight: Str, lines: Str, warning: Str, code: Int) {
  ran = run_with_helpers(port, "record {flight}")
  output = ran.unchecked_output.utf8_lossy()
  errors = ran.error.utf8_lossy()
  if output != lines {
    panic("record {flight} printed the wrong {output.lines().size} lines")
  }

  if errors != warning { panic("record {flight} warned {errors}, and not {warning}") }
  if ran.code() != code {
    panic("record {flight} returned {ran.code()}, and not {code}")
  }
}

fn fetch_pages(socket: net.Socket, flight: Str) -> List<Exchange> {
  var pages = List<Exchange>(), from: Text = "0"
  loop {
    request = "RECORD {flight} {from} end"
    send(socket, request)
    reply = receive(socket)
    pages.push(Exchange { request: "{request}\n", reply: "{reply}\n" })
    from = reply.cut_text("\nnext ").1 else return pages
  }
}

fn lines_of(pages: [Exchange]) -> Text {
  var text = ""
  for page in pages {
    lines = page.reply.lines()
    for line in lines[1..lines.size - 1] { text.add("{line}\n") }
  }

  text
}

const no_reply = "the record stops short: no reply\n"

// Each try at a page meets the next of its fates, and there are five tries at most.
fn check_link(pages: [Exchange], fates_by_page: [List<Fate>]) {
  var fates = List<Fate>(), fetched = 0
  for number in 0..pages.size {
    tries = (copy fates_by_page.get(number) else []) + [Fate.delivered]
    answered = tries.first_items(5).find_where(fate => fate is :delivered | :twice)
    fates.extend(tries[..(answered else 4) + 1])
    if answered is none { break }
    fetched += 1
  }

  (warning, code) = if fetched == pages.size { ("", 0) } else { (no_reply, 1) }
  requests = with_link(
    pages,
    fates,
    port => expect_record(port, "e", lines_of(pages[..fetched]), warning, code),
  )
  if requests != fates.size {
    panic("record sent {requests} requests, and not {fates.size}")
  }
}

// Replies to other requests, which could be taken for this page.
fn strays(pages: [Exchange], number: Int) -> List<Fate> {
  page = pages[number]
  earlier = pages[(number - 1).floor_mod(pages.size)]
  [
    copy earlier.reply,
    copy pages[(number + 1) % pages.size].reply,
    "ERR {earlier.request.trim()} busy\n",
    "OK {page.request.trim().replace(" e ", " e2 ")} complete\ndone\n",
    "OK {page.request.trim().replace(" end", " 2000")} complete\ndone\n",
    "OK {page.request.trim().replace("RECORD", "GAPS")} complete\ndone\n",
    "ERR LOAD invalid list\n",
  ].map(reply => Fate.behind(reply))
}

fn check_bad_links(pages: [Exchange]) {
  var links = List<List<List<Fate>>>()
  for number in [0, 1, pages.size - 1] {
    for fate in [Fate.lost, Fate.twice] + strays(pages, number) {
      for count in [1, 4, 5] {
        links.push(List.filled(number, List<Fate>()) + [List.filled(count, fate)])
      }
    }
  }

  // The tries are counted afresh for each page.
  links.push(List.filled(5, [Fate.lost, Fate.twice]))
  links.push(List.filled_by(pages.size, number => copy strays(pages, number)[..4]))

  // Each loss takes `ask`'s whole timeout, so these run side by side.
  _ = tasks.map(links, max_tasks: 16, fates => check_link(pages, fates))
}

fn expect_output(port: net.Port, commands: Str, expected: Str) {
  ran = run_with_helpers(port, commands)
  output = ran.unchecked_output.utf8_lossy()
  if output != expected or ran.code() != 0 {
    panic("expected {expected}, but got {output}{ran.error.utf8_lossy()} and code {ran.code()}")
  }
}

// An example's comments show what it prints.
fn check_examples() {
  examples = readme_blocks().filter(block => block.starts_with("ask "))
  if examples.is_empty() { panic("README.md has no examples") }
  for example in examples {
    shown = example.lines().filter_map(line => line.cut_text("# ").1)
    expect_output(server_port(), example, "{shown.join("\n")}\n")
  }
}

fn check_largest_packet() {
  port = server_port()
  samples = " -999999999.999".repeat(1_000)
  expect_output(port, "ask DATA big 0 0 0.001{samples}", "OK DATA big 0 stored\n")
  expect_output(port, "ask STATUS big", "OK STATUS big open packets=1/? readings=1000\n")
}

const max_datagram_size = 65_507

fn request_of(size: Int) -> Text { "123456789 ".repeat(size / 10) + "x".repeat(size % 10) }

// A writer's buffer is likely to be a power of two in size.
fn check_request_sizes() {
  var sizes: List<Int> = [max_datagram_size]
  for bits in 1..16 { sizes.extend([(1 << bits) - 1, 1 << bits, (1 << bits) + 1]) }
  for size in sizes {
    request = request_of(size - 1)
    exchange = Exchange { request: "{request}\n", reply: "whole\n" }
    sent = with_link([exchange], [], port => expect_output(port, "ask '{request}'", "whole\n"))
    if sent != 1 { panic("a request of {size} bytes took {sent} datagrams") }
  }

  // Any piece that was sent of a longer one would stop the link.
  for size in [max_datagram_size + 1, 70_000] {
    _ = with_link([], [], port => expect_output(port, "! ask '{request_of(size - 1)}'", ""))
  }
}

// Sends the flight e, whose record takes several pages, and returns that record.
fn send_long_flight(socket: net.Socket) -> Text {
  var samples = "", lines = ""
  for time in 0..1_000 {
    samples.add(" {5_000 + time}")
    lines.add("{time} {5_000 + time}\n")
  }

  expect_reply(socket, "DATA e 0 0 1{samples}", "OK DATA e 0 stored")
  expect_reply(socket, "END e 1", "OK END e 1 stored")
  lines
}

fn check_whole_record(lines: Str) { expect_record(server_port(), "e", lines, "", 0) }

fn check_failure_to_print() {
  if run_with_helpers(server_port(), "record e > /dev/full").code() != 1 {
    panic("record hid a failure to print")
  }
}

fn check_disputed_record(socket: net.Socket, lines: Str) {
  expect_reply(socket, "END e 0", "ERR END e 0 conflict")
  warning = "the flight is disputed, so its record may be wrong\n"
  expect_record(server_port(), "e", lines, warning, 1)
}

fn check_empty_record(socket: net.Socket) {
  expect_reply(socket, "END z 0", "OK END z 0 stored")
  expect_record(server_port(), "z", "", "", 0)
}

fn check_refused_records() {
  stops = "the record stops short: ERR RECORD"
  expect_record(server_port(), "f", "", "{stops} f 0 end no_such_flight\n", 1)
  expect_record(server_port(), "a/b", "", "{stops} invalid flight\n", 1)
}

fn main() {
  with_server(socket => {
    check_examples()
    check_request_sizes()
    check_largest_packet()

    lines = send_long_flight(socket)
    check_whole_record(lines)
    check_bad_links(fetch_pages(socket, "e"))
    check_failure_to_print()
    check_disputed_record(socket, lines)
    check_empty_record(socket)
    check_refused_records()
  })
}
