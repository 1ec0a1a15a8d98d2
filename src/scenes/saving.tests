// What's on the disk after a failure, and after an upgrade.
import tasks
import time
import server/scenarios { move_clock, set_disk_fault }
import ./helpers {
  expect_corrected, file_row, open_incidents, Report, restart, send, with_files, with_server,
}

with scenarios

// ## Failures

test "a confirmed complaint survives a power failure" {
  with_server(() => {
    expect Report {}.send() == "OK complaint 1 opened incident 1"
    restart()
    expect Report {}.send() == "OK complaint 2 joined incident 1"
  })
}

test "a complaint that can't be saved isn't confirmed" {
  with_server(() => {
    set_disk_fault(:full)
    expect Report {}.send().starts_with("ERR not_saved")
    set_disk_fault(:ok)
    expect Report {}.send() == "OK complaint 1 opened incident 1"
  })
}

// This test and the next run many times, with a crash, a power loss or a bad disk at each step of
// the write.
test "whatever fails, a merge happens whole or not at all, and a confirmed one is kept" {
  with_server(() => {
    for latitude in ["40.730", "40.732"] { Report { latitude }.file() }
    reply = simulate(() => Report { latitude: "40.731" }.send())

    // If the connection broke, the write may still be on its way to a slow disk.
    if not reply.starts_with("OK") { _ = tasks.sleep(10s) }

    (first, second) = (send("staff", "show 1"), send("staff", "show 2"))
    was_saved = first.contains("3 complaints") and second == "2 is part of incident 1\n{first}"
    was_dropped = first.contains("1 complaint,")
      and second.starts_with("incident 2")
      and send("staff", "show 3").starts_with("ERR missing")
    expect was_saved or (was_dropped and not reply.starts_with("OK"))
    if reply.starts_with("ERR not_saved") { expect was_dropped }
  })
}

// `before` and `after` are the open incidents.
data Mending { line: Text, before: List<Int>, after: List<Int> }

test "whatever fails, a complaint is mended whole or not at all, and a confirmed change is kept" {
  Mending { line, before, after } = each(
    Mending { line: "withdraw 2", before: [1], after: [1, 3] },
    Mending { line: "restore 2", before: [1, 3], after: [1] },
    Mending { line: "correct 2 position 0,1 | kind alarm", before: [1], after: [1, 2, 3] },
  )
  with_server(() => {
    file_row()
    if line == "restore 2" { _ = send("intake", "withdraw 2") }
    shown = send("intake", "show 2")
    reply = simulate(() => send("intake", line))

    // If the connection broke, the write may still be on its way to a slow disk.
    is_confirmed = reply.lines().last() is some(last) and last.starts_with("OK")
    if not is_confirmed { _ = tasks.sleep(10s) }

    was_saved = send("staff", "show 2") != shown
    expect open_incidents() == if was_saved { after } else { before }
    if is_confirmed { expect was_saved }
    if reply.starts_with("ERR not_saved") { expect not was_saved }
  })
}

// ## Data that an earlier release saved

// The last release with version 3 of Address wrote these files on 7 January 2027. Complaints 1 to 3
// are from the three days before, and incident 2 is closed. The journal's padding is cut off.
const address_v3_files = embed "golden/address_v3/"

test "saved complaints keep their incidents, and their addresses are read by today's rules" {
  with_files(address_v3_files, () => {
    move_clock((time.parse("2027-01-07T13:00:00Z") else panic("not a time")) - Clock.now())
    expect open_incidents() == [1, 3, 4]
    expect send("staff", "show 2")
      .starts_with("incident 2 (closed): music at 100 M. L. King Blvd\n")
    expect send("staff", "repeats 40.73,-73.98 100")
      == "repeat 1: 100 M.L. King Blvd (40.730000,-73.980000), 3 incidents in the last 30 days\nOK"

    expect_corrected("4 kind party", "4 in incident 4")
    restart()
    shown = send("staff", "show 4")
    expect shown.contains("complaint 4: 2027-01-07T12:00:00Z, party at 12 Pe\u{fffd}a St (")
    expect shown.contains("complaint 5: 2027-01-07T12:00:00Z, music at 12 Oak St tel ###ー#### (")

    expect_corrected("4 address 12 Peña St", "4 in incident 4")
    expect send("staff", "show 4").contains("party at 12 Peña St (")
  })
}
