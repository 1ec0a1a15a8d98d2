// Filing complaints into incidents, and closing those.
import server/scenarios { checkpoint }
import ./helpers { Report, restart, send, send_at_once, with_options, with_server }

with scenarios

// ## Filing

test "a merge is reported and logged" {
  with_server(() => {
    expect Report { latitude: "40.730" }.send() == "OK complaint 1 opened incident 1"
    expect Report { latitude: "40.732" }.send() == "OK complaint 2 opened incident 2"
    since = checkpoint()
    expect Report { latitude: "40.731" }.send()
      == "OK complaint 3 joined incident 1, and merged 2 into it"
    expect since.log_lines() == [
      `info: incident merged incident=2 into=1`,
      `info: complaint filed complaint=3 incident=1 effect=joined`,
    ]
  })
}

test "the gap and the distance can be set" {
  with_options(["--gap", "10m", "--distance", "250"], () => {
    for (latitude, time, ending) in [
      ("40.730", "2020-01-01T00:00:00Z", "opened incident 1"),
      ("40.732", "2020-01-01T00:10:00Z", "joined incident 1"),
      ("40.732", "2020-01-01T00:21:00Z", "opened incident 3"),
    ] {
      expect Report { latitude, time }.send().ends_with(ending)
    }
  })
}

test "a fraction of a second counts toward the gap, but isn't printed" {
  with_server(() => {
    Report { time: "2020-01-01T22:00:00.1Z" }.file()
    expect Report { time: "2020-01-01T23:00:00.9Z" }.send() == "OK complaint 2 opened incident 2"
    listed = send("staff", "list")
    for hour in [22, 23] {
      expect listed.contains("  2020-01-01T{hour}:00:00Z, 1 complaint,")
    }
  })
}

test "complaints about one noise that arrive at once open one incident" {
  with_server(() => {
    expect send_at_once(List.filled(3, Report { time: "now" }.line())).sorted() == [
      "OK complaint 1 opened incident 1",
      "OK complaint 2 joined incident 1",
      "OK complaint 3 joined incident 1",
    ]
  })
}

// ## Counting complainants

test "complainants are counted across a merge and a restart, and shown from the third" {
  with_server(() => {
    Report { latitude: "40.730", phone: "555-0101" }.file()
    Report { latitude: "40.732", phone: "555-0102" }.file()
    Report { latitude: "40.731", phone: "+1 (212) 555-0101" }.file()
    expect send("staff", "show 1").contains("3 complaints, complainants: fewer than three\n")

    restart()
    Report { latitude: "40.731", phone: "555-0103" }.file()
    expect send("staff", "show 1").contains("4 complaints, complainants: 3\n")
  })
}

test "numbers that differ only in area code are one complainant" {
  with_server(() => {
    for phone in ["212-555-0101", "718-555-0101", "555-0102"] { Report { phone }.file() }
    expect send("staff", "list").contains("3 complaints, complainants: fewer than three\n")
  })
}

// ## Closing

test "a closed incident stays closed after a restart, until a complaint reopens it" {
  with_server(() => {
    Report {}.file()
    since = checkpoint()
    expect send("staff", "close 1") == "OK closed incident 1"
    expect since.log_lines() == ["info: incident closed incident=1"]

    restart()
    expect send("staff", "list") == "OK no incidents are open"
    expect send("staff", "show 1").starts_with("incident 1 (closed)")
    expect Report {}.send() == "OK complaint 2 reopened incident 1"
    expect send("staff", "list").starts_with("incident 1 (open)")
  })
}

test "when two staff close an incident at once, one of them is told that it's closed already" {
  with_server(() => {
    Report {}.file()
    expect send_at_once(["close 1", "close 1"]).sorted()
      == ["ERR closed: that incident is already closed", "OK closed incident 1"]
  })
}

test "when a complaint and a close cross, the incident is open if the complaint came second" {
  with_server(() => {
    Report {}.file()
    replies = send_at_once([Report {}.line(), "close 1"])
    is_open = send("staff", "list").starts_with("incident 1 (open)")
    effect = if is_open { "reopened" } else { "joined" }
    expect replies == ["OK complaint 2 {effect} incident 1", "OK closed incident 1"]
  })
}
