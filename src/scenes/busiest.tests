// The order and the pages of `list busiest`.
import time
import server/scenarios
import ./helpers {
  expect_corrected, last_night, open_incidents, Report, restart, send, send_at_once, with_server,
}

with scenarios

table House  | address: Str | latitude: Str {
  oak        | "12 Oak St"  | "40.730"
  oak_middle | "16 Oak St"  | "40.731"
  oak_end    | "20 Oak St"  | "40.732"
  elm        | "80 Elm St"  | "40.740"
  pine       | "5 Pine St"  | "40.750"
}

fn House.reported_by(self, callers: [Int]) {
  for who in callers {
    Report { phone: "555-010{who}", latitude: @latitude, address: @address }.file()
  }
}

fn busiest() -> List<Int> { open_incidents("list busiest") }

test "list busiest puts the most complainants first, and list still goes by number" {
  with_server(() => {
    House.oak.reported_by([1])
    House.elm.reported_by([2, 3, 4])
    House.pine.reported_by([5, 6, 7, 8])
    expect send("staff", "list busiest") == """
      incident 5 (open): music at 5 Pine St
        {last_night}, 4 complaints, complainants: 4
      incident 2 (open): music at 80 Elm St
        {last_night}, 3 complaints, complainants: 3
      incident 1 (open): music at 12 Oak St
        {last_night}, 1 complaint, complainants: fewer than three
      OK
      """
    expect open_incidents() == [1, 2, 5]
  })
}

test "someone who calls six times doesn't make an incident busy" {
  with_server(() => {
    House.oak.reported_by([1; 6])
    House.elm.reported_by([2, 3, 4])
    expect busiest() == [7, 1]
  })
}

test "the busiest follow a report, a withdrawal, a restoration and a restart" {
  with_server(() => {
    House.oak.reported_by([1, 2, 3])
    House.elm.reported_by([4, 5, 6, 4])
    expect busiest() == [1, 4]
    House.elm.reported_by([7])
    expect busiest() == [4, 1]
    _ = send("staff", "withdraw 8")
    expect busiest() == [1, 4]
    _ = send("staff", "restore 8")
    restart()
    expect busiest() == [4, 1]
  })
}

test "the busiest follow a correction that moves a complaint" {
  with_server(() => {
    House.oak.reported_by([1, 2, 3])
    House.elm.reported_by([4, 5, 6])
    expect busiest() == [1, 4]
    expect_corrected("3 position 40.740,-73.98", "3 in incident 4, leaving incident 1")
    expect busiest() == [4, 1]
  })
}

test "when a withdrawal and list busiest cross, the order agrees with the counts that are shown" {
  with_server(() => {
    House.oak.reported_by([1, 2, 3])
    House.elm.reported_by([4, 5, 6])
    before = send("staff", "list busiest")
    replies = send_at_once(["withdraw 3", "list busiest"])
    expect busiest() == [4, 1]
    expect replies[1] == before or replies[1] == send("staff", "list busiest")
  })
}

test "a closed incident isn't among the busiest" {
  with_server(() => {
    House.oak.reported_by([1, 2, 3, 4])
    House.elm.reported_by([5, 6, 7])
    _ = send("staff", "close 1")
    expect busiest() == [5]
    _ = send("staff", "close 5")
    expect send("staff", "list busiest") == "OK no incidents are open"
  })
}

test "someone who called about two incidents counts once when they merge" {
  with_server(() => {
    House.oak.reported_by([1, 2, 3])
    House.oak_end.reported_by([1, 2, 3])
    House.elm.reported_by([4, 5, 6, 7])
    expect busiest() == [7, 1, 4]
    House.oak_middle.reported_by([8])
    expect busiest() == [1, 7]
    expect send("staff", "list busiest").count("complainants: 4\n") == 2
  })
}

test "the busiest are paged by rank, and keep their flags" {
  with_server(() => {
    last = time.parse(last_night) else panic("not a time")
    for earlier in reverse 0..101 { Report { time: "{last - 2h * earlier}" }.file() }
    House.elm.reported_by([2, 3, 4])

    expect busiest() == List.filled_by(100, at => if at == 0 { 102 } else { at })
    expect send("staff", "list busiest").ends_with("\nOK for more, send: list busiest after 100")
    expect send("staff", "list busiest after 100") == """
      incident 100 (open): music at 12 Oak St
        2027-02-28T20:00:00Z, 1 complaint, complainants: fewer than three
        repeat source: 12 Oak St
      incident 101 (open): music at 12 Oak St
        {last_night}, 1 complaint, complainants: fewer than three
        repeat source: 12 Oak St
      OK
      """
    expect send("staff", "list busiest after 102") == "OK"
  })
}

test "list busiest may be in any case, and help gives it" {
  with_server(() => {
    House.oak.reported_by([1])
    expect send("staff", "LIST Busiest") == send("staff", "list")
    for line in ["list busy", "list busiest 5"] {
      expect send("staff", line).starts_with("ERR usage")
    }

    expect send("staff", "list busiest after x").starts_with("ERR number")
    expect send("staff", "help").contains("\nlist busiest ")
  })
}
