// What any client meets: help, advice, pages, and what ends a connection.
import server/scenarios { write_bytes }
import ./helpers { Report, send, with_options, with_server }

with scenarios

// ## Ending a connection

test "a client that doesn't begin with a command is cut off, but a later typo is forgiven" {
  with_server(() => {
    reply = write_bytes("stranger", "\nEHLO there\n{Report {}.line()}\n", 1s)
    expect reply.bytes().starts_with("ERR unknown") and reply.is_closed()

    expect Report {}.send() == "OK complaint 1 opened incident 1"
    expect send("intake", "reprot").starts_with("ERR unknown")
    expect Report {}.send() == "OK complaint 2 joined incident 1"
  })
}

test "a line that's too long is refused, and ends the connection" {
  with_server(() => {
    reply = write_bytes("intake", "{Report {}.line()}{" ".repeat(1_000)}\n", 1s)
    expect reply.bytes().starts_with("ERR too_long") and reply.is_closed()
  })
}

// ## Pages

test "a page that's past the end has no items" {
  with_options(["--threshold", "1"], () => {
    Report { time: "2020-01-01T22:00:00Z" }.file()
    Report { time: "now", latitude: "40.74" }.file()
    expect send("staff", "show 1 after 1") == """
      incident 1 (open): music at 12 Oak St
        2020-01-01T22:00:00Z, 1 complaint, complainants: fewer than three
      OK
      """
    expect send("staff", "list after 2") == "OK"
    expect send("staff", "repeats 40.74,-73.98 100 after 1") == "OK"
  })
}

// ## Help and advice

test "help gives the settings, and quit ends the connection" {
  with_server(() => {
    help = send("staff", "help")
    expect help.contains("within 1h0m0s and 150 meters")
      and help.contains("a repeat at 3 incidents")

    reply = write_bytes("staff", "quit\r\nlist\r\n", 1s)
    expect reply.bytes() == "OK goodbye\n" and reply.is_closed()
  })
}

test "help lists the commands that mend a complaint" {
  with_server(() => {
    help = send("staff", "help")
    for form in ["withdraw N", "restore N", "correct N FIELD VALUE"] {
      expect help.contains("\n{form} ")
    }
  })
}

test "a refusal's advice fits the command that was sent" {
  with_server(() => {
    Report {}.file()
    for line in ["withdraw 9", "restore 9", "correct 9 kind party"] {
      expect send("staff", line) == "ERR missing: there's no complaint with that number"
    }

    for line in ["show 9", "close 9"] {
      expect send("staff", line) == "ERR missing: there's no incident with that number"
    }

    expect send("staff", "correct 1 phone 555-0102")
      .starts_with("ERR usage: the fields are time, position, address and kind")

    address = "12 Oak St tel 555-0102"
    corrected = send("staff", "correct 1 address {address}")
    expect corrected.starts_with("ERR private: ") and not corrected.contains("name")
    expect Report { name: "", address }.send().contains("leave the name blank")
  })
}
