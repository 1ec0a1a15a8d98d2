// Withdrawing, restoring and correcting a complaint.
import server/scenarios { checkpoint }
import ./helpers {
  days_ago, expect_corrected, file_row, last_night, open_incidents, Report, restart, send,
  send_at_once, source_lines, with_server,
}

with scenarios

// ## Withdrawing and restoring

test "a withdrawal splits an incident, and restoring the complaint under its number joins it up" {
  with_server(() => {
    file_row()
    since = checkpoint()
    expect send("staff", "withdraw 2") == "OK withdrew complaint 2, leaving incidents 1, 3"
    expect since.log_lines() == [`info: complaint withdrawn complaint=2 incident=1 leaving="1,3"`]
    expect open_incidents() == [1, 3]
    expect send("staff", "list").count("1 complaint, complainants: fewer than three\n") == 2

    restart()
    expect send("staff", "show 2") == "complaint 2 was withdrawn, leaving incidents 1, 3\nOK"
    for line in ["withdraw 2", "close 2", "correct 2 kind party"] {
      expect send("staff", line).starts_with("ERR withdrawn: ")
    }

    expect Report { latitude: "40.740" }.send() == "OK complaint 4 opened incident 4"

    restoring = checkpoint()
    expect send("staff", "restore 2") == "OK complaint 2 joined incident 1, and merged 3 into it"
    expect restoring.log_lines() == [
      "info: incident merged incident=3 into=1",
      "info: complaint restored complaint=2 incident=1 effect=joined",
    ]
    expect send("staff", "show 1").contains("3 complaints, complainants: 3\n")
    expect send("staff", "restore 2").starts_with("ERR standing: ")
  })
}

test "a withdrawn complaint names the incidents that it left, even once they've merged" {
  with_server(() => {
    file_row()
    _ = send("staff", "withdraw 2")
    expect Report { latitude: "40.731" }.send()
      == "OK complaint 4 joined incident 1, and merged 3 into it"
    expect send("staff", "show 2") == "complaint 2 was withdrawn, leaving incidents 1, 3\nOK"
    expect send("staff", "restore 2") == "OK complaint 2 joined incident 1"
  })
}

test "what's left of a closed incident is closed until a restored complaint reopens it" {
  with_server(() => {
    file_row()
    _ = send("staff", "close 1")
    expect send("staff", "withdraw 1") == "OK withdrew complaint 1, leaving incident 2"
    expect send("staff", "list") == "OK no incidents are open"
    expect send("staff", "restore 1") == "OK complaint 1 reopened incident 2"

    Report { latitude: "40.740" }.file()
    expect send("staff", "withdraw 4") == "OK withdrew complaint 4"
    expect send("staff", "show 4") == "complaint 4 was withdrawn\nOK"
    expect open_incidents() == [2]
    expect send("staff", "restore 4") == "OK complaint 4 opened incident 4"
  })
}

test "a withdrawal can make a source a repeat, until the complaint is restored" {
  with_server(() => {
    for hour in ["20:00", "21:00", "22:00"] { Report { time: "2027-02-28T{hour}:00Z" }.file() }
    Report { time: days_ago(3) }.file()
    expect open_incidents() == [1, 4] and source_lines("list").is_empty()

    expect send("staff", "withdraw 2") == "OK withdrew complaint 2, leaving incidents 1, 3"
    expect send("staff", "repeats 40.73,-73.98 500")
      == "repeat 1: 12 Oak St (40.730000,-73.980000), 3 incidents in the last 30 days\nOK"

    _ = send("staff", "restore 2")
    expect send("staff", "repeats 40.73,-73.98 500") == "OK no repeat sources in that area"
  })
}

test "a withdrawn complaint joins no two buildings, and nobody joins its incident" {
  with_server(() => {
    for latitude in ["40.730", "40.746", "40.738"] { Report { latitude }.file() }
    expect source_lines("list").size == 3

    expect send("staff", "withdraw 3") == "OK withdrew complaint 3"
    expect source_lines("show 1") == ["  source: 12 Oak St, 1 incident in the last 30 days"]
    expect Report { latitude: "40.738" }.send() == "OK complaint 4 opened incident 4"
  })
}

// ## Correcting

test "correcting a slip in an address lifts the flag, and the slip is printed only once" {
  with_server(() => {
    for time in [days_ago(3), days_ago(2), Text(last_night)] { Report { time }.file() }
    expect source_lines("list").size == 3

    since = checkpoint()
    expect send("staff", "correct 3 address 21 Oak St") == """
      was complaint 3: {last_night}, music at 12 Oak St (40.730000,-73.980000)
      OK corrected complaint 3 in incident 3
      """
    expect since.log_lines() == [`info: complaint corrected complaint=3 incident=3 leaving=""`]

    restart()
    expect send("staff", "repeats 40.73,-73.98 500") == "OK no repeat sources in that area"
    shown = send("staff", "show 3")
    expect shown.contains("music at 21 Oak St (40.730000,-73.980000), corrected\n")
    expect not shown.contains("12 Oak St")
    expect source_lines("show 1")
      == ["  source: 12 Oak St, 2 incidents in the last 30 days, linked to 2"]
  })
}

test "a bar that was written three ways is flagged once it's corrected, and stays closed" {
  with_server(() => {
    for at, address in ["12 Oak St", "12 Oak", "The Blue Bar"] {
      Report { address, time: days_ago(3 - at) }.file()
    }

    _ = send("staff", "close 2")
    expect send("staff", "correct 2 address 12 Oak St").ends_with("complaint 2 in incident 2")
    expect send("staff", "correct 3 kind party | address 12 Oak Street").ends_with("in incident 3")

    expect send("staff", "repeats 40.73,-73.98 500")
      == "repeat 1: 12 Oak St (40.730000,-73.980000), 3 incidents in the last 30 days\nOK"
    expect send("staff", "show 2").starts_with("incident 2 (closed): music at 12 Oak St\n")
    expect send("staff", "show 3").starts_with("incident 3 (open): party at 12 Oak Street\n")
  })
}

test "a complaint stays marked as corrected when it's put back, withdrawn and restored" {
  with_server(() => {
    Report {}.file()
    for line in ["correct 1 kind party", "correct 1 kind music", "withdraw 1", "restore 1"] {
      _ = send("staff", line)
    }

    expect send("staff", "correct 1 kind alarm").starts_with(
      "was complaint 1: {last_night}, music at 12 Oak St (40.730000,-73.980000), corrected\nOK"
    )
  })
}

test "a complaint that's moved ends in an open incident, and what it leaves stays closed" {
  with_server(() => {
    file_row()
    expect_corrected("1 time 2027-02-28T22:01:00Z", "1 in incident 1")
    _ = send("staff", "close 1")
    expect_corrected(
      "2 position 40.740,-73.98 | address 80 Elm St",
      "2 in incident 2, leaving incidents 1, 3",
    )
    expect open_incidents() == [2]
    expect send("staff", "show 2").contains("80 Elm St (40.740000,-73.980000), corrected\n")
  })
}

test "a complaint that's moved merges incidents, and takes its incident's number away with it" {
  with_server(() => {
    for latitude in ["40.730", "40.732", "40.732", "40.740"] { Report { latitude }.file() }
    expect open_incidents() == [1, 2, 4]

    since = checkpoint()
    expect_corrected("4 position 40.731,-73.98", "4 in incident 2, and merged 1 into it")
    expect_corrected("2 position 40.750,-73.98", "2 in incident 2, leaving incident 1")
    expect since.log_lines() == [
      "info: incident merged incident=1 into=2",
      `info: complaint corrected complaint=4 incident=2 leaving=""`,
      `info: complaint corrected complaint=2 incident=2 leaving="1"`,
    ]

    shown = send("staff", "show 1")
    for id in 1..=4 { expect shown.contains("  complaint {id}: ") == (id != 2) }
  })
}

test "a refused correction changes nothing, even if some of its fields are good" {
  with_server(() => {
    Report {}.file()
    shown = send("staff", "show 1")
    for (line, refusal) in [
      ("correct 1 kind party | time 2099-01-01T00:00:00Z", "future"),
      ("correct 1 address 12 Oak St, call 555-0101", "private"),
      ("correct 1", "usage"),
      ("correct 1 phone 555-0102", "usage"),
      ("correct 1 kind party | kind alarm", "usage"),
      ("withdraw 9", "missing"),
      ("restore 9", "missing"),
      ("correct 9 kind party", "missing"),
    ] {
      expect send("staff", line).starts_with("ERR {refusal}: ")
    }

    expect send("staff", "show 1") == shown
    expect_corrected("1 address 104-20 68 Dr", "1 in incident 1")
  })
}

test "a correction's values are checked before its number is looked up" {
  with_server(() => {
    Report {}.file()
    _ = send("staff", "withdraw 1")
    for id in [9, 1] {
      expect send("staff", "correct {id} kind loud").starts_with("ERR kind: ")
    }

    expect send("staff", "correct 1 kind party").starts_with("ERR withdrawn: ")
  })
}

// ## Staff who act at once

test "when two staff withdraw a complaint at once, one of them is told that it's withdrawn" {
  with_server(() => {
    file_row()
    replies = send_at_once(["withdraw 2", "withdraw 2"]).sorted()
    expect replies[0].starts_with("ERR withdrawn")
    expect replies[1] == "OK withdrew complaint 2, leaving incidents 1, 3"
  })
}

test "when two corrections cross, both are kept, and the later one's reply shows the earlier" {
  with_server(() => {
    file_row()
    replies = send_at_once(["correct 2 kind party", "correct 2 position 40.740,-73.98"])
    expect replies[0].contains("music at 12 Oak St (40.740000,-73.980000), corrected\n")
      != replies[1].contains("party at 12 Oak St (40.731000,-73.980000), corrected\n")
    expect send("staff", "show 2").contains("party at 12 Oak St (40.740000,-73.980000), corrected")
  })
}

test "when a withdrawal and a close cross, a part stays open if the close came second" {
  with_server(() => {
    file_row()
    replies = send_at_once(["withdraw 1", "close 1"])
    expect replies[0] == "OK withdrew complaint 1, leaving incident 2"
    if replies[1].starts_with("ERR withdrawn") {
      expect open_incidents() == [2]
    } else {
      expect replies[1] == "OK closed incident 1" and open_incidents().is_empty()
    }
  })
}
