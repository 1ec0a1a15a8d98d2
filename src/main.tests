// These tests run the real main on a simulated network, disk and clock.
import tasks
import server/scenarios { power_loss, set_disk_fault, start, write_bytes }

with scenarios

fn with_server(scenario: fn()) {
  scenarios.run(main, settings: ["--listen", "127.0.0.1:8090"], scenario)
}

// Sends a line on the named connection, which stays open. Returns the reply, which is empty if
// there wasn't one.
fn send(connection: Str, line: Str) -> Text {
  write_bytes(connection, "{line}\n", 10s).bytes().utf8_lossy().trim_end()
}

const ann_reports = "report Ann Lee | 555-0101 | now | 40.7306,-73.9866 | 12 Oak Street | music"

test "a confirmed complaint survives a power failure" {
  with_server(() => {
    expect send("before", ann_reports) == "OK complaint 1"
    power_loss()
    start([])
    expect send("after", ann_reports) == "OK complaint 2"
  })
}

test "a complaint that can't be saved isn't confirmed" {
  with_server(() => {
    set_disk_fault(:full)
    expect send("intake", ann_reports).starts_with("ERR not_saved")
    set_disk_fault(:ok)
    expect send("intake", ann_reports) == "OK complaint 1"
  })
}

test "a client that doesn't begin with a command is cut off, but a later typo is forgiven" {
  with_server(() => {
    reply = write_bytes("stranger", "\nEHLO there\n{ann_reports}\n", 1s)
    expect reply.bytes().starts_with("ERR unknown") and reply.is_closed()

    expect send("intake", ann_reports) == "OK complaint 1"
    expect send("intake", "reprot").starts_with("ERR unknown")
    expect send("intake", ann_reports) == "OK complaint 2"
  })
}

test "a line that's too long is refused, and ends the connection" {
  with_server(() => {
    reply = write_bytes("intake", "{ann_reports}{" ".repeat(1_000)}\n", 1s)
    expect reply.bytes().starts_with("ERR too_long") and reply.is_closed()
  })
}
