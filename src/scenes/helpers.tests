// What the tests in this folder share. Each is a scene, which runs the real main on a simulated
// network, disk and clock.
import tasks
import server/scenarios { day, power_loss, start, write_bytes }
import ../main

// ## The server

pub fn with_server(scene: fn()) { with_options([], scene) }

pub fn with_options(options: [Text], scene: fn()) { run(options, [], scene) }

// `files` are on the disk when the server first starts.
pub fn with_files(files: [(Str, [u8])], scene: fn()) { run([], files, scene) }

fn run(options: [Text], files: [(Str, [u8])], scene: fn()) {
  scenarios.run(main.main, settings: arguments(options).map(it => it[..]), files: files, scene)
}

// Cuts the power, and starts the server on what was saved. It keeps its options unless some are
// given.
pub fn restart(options: [Text] = []) {
  for connection in ["intake", "staff"] {
    // A scene may only close a connection that it has opened, and an empty write opens one.
    _ = write_bytes(connection, "", 0s)
    scenarios.close(connection)
  }

  power_loss()
  start(if options.is_empty() { [] } else { arguments(options) })
}

fn arguments(options: [Text]) -> List<Text> {
  listen: List<Text> = ["--listen", "127.0.0.1:8090"]
  listen + options
}

// ## Sending lines

// Sends a line on the named connection, which stays open. Returns the reply, which is empty if
// there wasn't one. Most scenes need just two connections, "intake" and "staff".
pub fn send(connection: Str, line: [u8]) -> Text {
  write_bytes(connection, concat([line, "\n"]), 10s).bytes().utf8_lossy().trim_end()
}

// Sends each line on a connection of its own. The test runs many times, to try them in any order.
pub fn send_at_once(lines: [Text]) -> List<Text> {
  simulate(only: [], () => tasks.map_index(lines.size, at => send("client-{at}", lines[at])))
}

// ## Reports and corrections

// A scene begins on 1 March 2027, at about 09:00.
pub const last_night = "2027-02-28T22:00:00Z"

// The time that's exactly this many days before the scene's clock.
pub fn days_ago(days: Int) -> Text { "{Clock.now() - day * days}" }

// A test gives just the fields that it's about. A thousandth of a degree of latitude is 111 m, so
// with the default options 40.731 is near both 40.730 and 40.732, which aren't near each other.
pub data Report {
  name: Text = "Ann Lee",
  phone: Text = "867-5309",
  time: Text = last_night,
  latitude: Text = "40.730",
  longitude: Text = "-73.98",
  address: Text = "12 Oak St",
  kind: Text = "music",
}

pub fn Report.line(self) -> Text {
  "report {@name} | {@phone} | {@time} | {@latitude},{@longitude} | {@address} | {@kind}"
}

// Returns the reply.
pub fn Report.send(self) -> Text { send("intake", @line()) }

// Sends a report that has to be accepted.
pub fn Report.file(self) { expect @send().starts_with("OK complaint ") }

// Files three callers' complaints in a row, which make incident 1. Complaint 2 is in the middle.
pub fn file_row() {
  for at in 0..3 {
    expect Report { latitude: "40.73{at}", phone: "555-010{at}" }.send().ends_with("incident 1")
  }
}

// Sends a correction, whose reply has to end as given.
pub fn expect_corrected(fields: Str, ending: Str) {
  expect send("staff", "correct {fields}").lines()[1..] == ["OK corrected complaint {ending}"]
}

// ## Reading replies

// The lines of a reply, without its OK.
pub fn items_of(reply: Str) -> List<Text> {
  reply.lines().filter(line => not line.starts_with("OK")).map(line => Text(line))
}

// The numbers of the incidents that a form of `list` gives, in its order.
pub fn open_incidents(command: Str = "list") -> List<Int> {
  headings = items_of(send("staff", command)).filter(line => line.starts_with("incident "))
  headings.map(line => line.words().list()[1].to_int() else panic("not a number"))
}

pub fn source_lines(command: Str) -> List<Text> {
  items_of(send("staff", command)).filter(line => line.contains("source: "))
}
