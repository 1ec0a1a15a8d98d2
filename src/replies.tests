import ./complaints { Complaint, Correction }
import ./samples { complaint, filed_in_order }

fn at_one_am() -> RepeatRule { RepeatRule { threshold: 3, now: samples.midnight() + 1h } }

test "an incident is shown with its complaints, and under the address that was named most" {
  state = filed_in_order([
    complaint(20m, 0, "14 Oak St"),
    complaint(0m, 9, "1 Elm St"),
    complaint(0m, 1, "12 Oak Street"),
    Complaint { ..complaint(10m, 1, "12 oak st"), kind: :party },
  ])
  expect show(state, 1, at_one_am(), after: 0) == """
    incident 1 (open): music, party at 12 Oak Street and 1 other address
      2027-01-07T00:00:00Z to 2027-01-07T00:20:00Z, 3 complaints, complainants: fewer than three
      complaint 1: 2027-01-07T00:20:00Z, music at 14 Oak St (0.000000,0.000000)
      complaint 3: 2027-01-07T00:00:00Z, music at 12 Oak Street (0.000000,0.000500)
      complaint 4: 2027-01-07T00:10:00Z, party at 12 oak st (0.000000,0.000500)
      source: 12 Oak Street, 1 incident in the last 30 days
      source: 14 Oak St, 1 incident in the last 30 days
    OK

    """
}

test "the number of a complaint or of a merged incident leads to the incident that has it" {
  state = filed_in_order([complaint(0m, 0), complaint(0m, 4), complaint(0m, 2)])
  id = each(2, 3)
  expect show(state, id, at_one_am(), after: 0)
    == "{id} is part of incident 1\n" + show(state, 1, at_one_am(), after: 0)
  expect show(state, each(0, 4), at_one_am(), after: 0) fails :no_incident
}

test "a phone number that an earlier release saved in an address is never printed" {
  state = filed_in_order([complaint(0m, 0, "12 Oak St, call 212-555-0101")])
  rule = RepeatRule { ..at_one_am(), threshold: 1 }
  area = Area { center: complaint(0m, 0).position, radius: 10 }
  for reply in [show(state, 1, rule, 0), list(state, rule, 0), repeats(state, area, rule, 0)] {
    expect reply.contains("12 Oak St, call ###-###-####") and not reply.contains("555")
  }

  var amended = copy state
  expect corrected(amended.correct(1, Correction { kind: :party }, samples.reach))
    .contains("call ###-###-#### (")
}

type FewCallers = Int where 0 <= it <= 4

test "an incident's text depends on its callers only by a count of three or more" (
  more: List<FewCallers>,
) {
  who = [0] + more
  count = Set.of(who).size
  reply = show(
    filed_in_order(who.map(caller => complaint(0m, 0, caller: caller))),
    1,
    at_one_am(),
    after: 0,
  )
  from_one_caller =
    show(filed_in_order(who.map(_ => complaint(0m, 0, caller: 9))), 1, at_one_am(), after: 0)

  expect from_one_caller.contains("complainants: fewer than three\n")
  expect reply
    == if count < 3 {
      from_one_caller
    } else {
      from_one_caller.replace("fewer than three", "{count}")
    }
}

test "a long incident is shown in pages" {
  state = filed_in_order(List.filled(200, complaint(0m, 0)))
  (first, second) = (show(state, 1, at_one_am(), after: 0), show(state, 1, at_one_am(), after: 100))
  expect first.count("  complaint ") == 100 and second.count("  complaint ") == 100
  expect first.ends_with("\nOK for more, send: show 1 after 100\n")
  expect second.contains("  complaint 101:") and second.ends_with("\nOK\n")
}

test "the list has just the open incidents" {
  var state = filed_in_order([complaint(0m, 0), complaint(0m, 9, "1 Elm St")])
  state.close(1)
  expect list(state, at_one_am(), after: 0) == """
    incident 2 (open): music at 1 Elm St
      2027-01-07T00:00:00Z, 1 complaint, complainants: fewer than three
    OK

    """

  state.close(2)
  expect list(state, at_one_am(), after: 0) == "OK no incidents are open\n"
}

test "closing incidents between pages of the list doesn't skip any" {
  var state = filed_in_order(List.filled_by(101, day => complaint(24h * day, 0)))
  first = list(state, at_one_am(), after: 0)
  expect first.count("(open)") == 100 and first.ends_with("OK for more, send: list after 100\n")

  state.close(1)
  second = list(state, at_one_am(), after: 100)
  expect second.starts_with("incident 101 ") and second.ends_with("\nOK\n")
}

test "the pages of the busiest have the lines of the list, and end with the last open incident" {
  count = each(1, 99, 100, 101, 200, 201)

  // Incident 1 is closed, so a rank isn't an incident's number.
  var state = filed_in_order(List.filled_by(count + 1, day => complaint(-24h * day, 0)))
  state.close(1)
  for after in 0..count by 100 {
    ending = if count > after + 100 {
      " for more, send: list busiest after {after + 100}"
    } else {
      ""
    }

    (lines, _) = list(state, at_one_am(), after: after + 1).cut_text("OK")
    expect busiest(state, at_one_am(), after) == "{lines}OK{ending}\n"
  }

  for after in [count, count + 1, Int.max_value()] {
    expect busiest(state, at_one_am(), after) == "OK\n"
  }
}

test "with nothing open, every page of the busiest says so" {
  expect busiest(State(), at_one_am(), after: each(0, 100)) == "OK no incidents are open\n"
}

test "repeat sources are listed in pages" {
  state =
    filed_in_order(List.filled_by(101, house => complaint(0m, 0, "{house.zero_pad(3)} Oak St")))
  area = Area { center: complaint(0m, 0).position, radius: 10 }
  rule = RepeatRule { threshold: 1, now: samples.midnight() }

  first = repeats(state, area, rule, after: 0)
  expect first.count("Oak St") == 100
  expect first.ends_with("OK for more, send: repeats 0.000000,0.000000 10 after 100\n")
  expect repeats(state, area, rule, after: 100)
    == "repeat 101: 100 Oak St (0.000000,0.000000), 1 incident in the last 30 days\nOK\n"
}

test "an incident is linked to the others at its address, and only a repeat source is flagged" {
  nights = [40, 2, 1, 0].map(days => complaint(-24h * days, 0))
  state = filed_in_order(nights + [complaint(0m, 1, "14 Oak St"), complaint(0m, 9, "1 Elm St")])

  expect show(state, 4, at_one_am(), after: 0).ends_with("""
      repeat source: 12 Oak St, 3 incidents in the last 30 days, linked to 1, 2, 3
      source: 14 Oak St, 1 incident in the last 30 days
    OK

    """)
  expect list(state, at_one_am(), after: 3) == """
    incident 4 (open): music at 12 Oak St and 1 other address
      2027-01-07T00:00:00Z, 2 complaints, complainants: fewer than three
      repeat source: 12 Oak St
    incident 6 (open): music at 1 Elm St
      2027-01-07T00:00:00Z, 1 complaint, complainants: fewer than three
    OK

    """
}

test "only the latest twenty links are spelled out" {
  state = filed_in_order(List.filled_by(23, night => complaint(24h * (night - 22), 0)))
  reply = show(state, 23, at_one_am(), after: 0)
  expect reply.contains("linked to 3, 4, ") and reply.contains(", 22 and 2 earlier\n")
}

// ## Buildings that share an address

// Spots are 501 m apart, so only those next to each other are within 1,000 m. Nights are five days
// apart, so each spot and night is one incident, and night 7 is too long ago to count.
type Spot = Int where 0 <= it <= 5
type Night = Int where 0 <= it <= 7
type Street = oak | elm
data Heard { street: Street, spot: Spot, night: Night }
type History = List<Heard> where it.size <= 24

fn Heard.address(self) -> Text { "1 {@street.name} St" }

fn Heard.complaint(self) -> Complaint { complaint(-120h * @night, @spot * 9, @address()) }

// The complaints of its source: those with its address, if no spot on the way to them lacks one.
// The order of `history` plays no part.
fn Heard.source(self, history: [Heard]) -> List<Heard> {
  named = history.filter(other => other.street == @street)
  named.filter(other => {
    (west, east) = (min(@spot, other.spot), max(@spot, other.spot))
    List.filled_by(east - west, at => west + at).all(spot => named.any(it => it.spot == spot))
  })
}

// An incident has the number of its first complaint.
fn Heard.incident(self, history: [Heard]) -> Int {
  1 + (history.find_where(it => it.spot == @spot and it.night == @night) else panic("not filed"))
}

fn Heard.recent_incidents(self, history: [Heard]) -> Int {
  Set.of(@source(history).filter(it => it.night < 7).map(it => it.incident(history))).size
}

fn two_by_midnight() -> RepeatRule { RepeatRule { threshold: 2, now: samples.midnight() } }

fn in_thirty_days(count: Int) -> Text {
  "{count.with_noun("incident", "incidents")} in the last 30 days"
}

test "a building is counted, linked and flagged for its own incidents, in any order of filing" (
  history: History,
) {
  state = filed_in_order(history.map(heard => heard.complaint()))
  for heard in history {
    (incident, count) = (heard.incident(history), heard.recent_incidents(history))
    linked = Set.of(heard.source(history).map(it => it.incident(history)))
      .keys()
      .filter(other => other != incident)
      .sorted()
    label = if count >= 2 { "repeat source" } else { "source" }
    links = if linked.is_empty() { "\n" } else { ", linked to {numbers(linked.last_items(20))}" }
    expect show(state, incident, two_by_midnight(), after: 0)
      .contains("  {label}: {heard.address()}, {in_thirty_days(count)}{links}")

    has_repeat =
      history.any(it => it.incident(history) == incident and it.recent_incidents(history) >= 2)
    listed = list(state, two_by_midnight(), after: incident - 1)
    expect listed.lines()[2].starts_with("  repeat source: ") == has_repeat
  }
}

test "an area has each repeat building that a recent complaint places in it, once" (
  history: History,
  last_spot: Spot,
) {
  in_area = history.filter(it => it.night < 7 and it.spot <= last_spot)

  // A source is known by its earliest complaint in the area, or the first filed of those.
  var shown = List<Heard>()
  for heard in in_area.sorted_by(it => -it.night) {
    is_new = not shown.any(it => heard.source(history).has(it))
    if is_new and heard.recent_incidents(history) >= 2 { shown.push(heard) }
  }

  shown.sort_by(it => (-it.recent_incidents(history), it.street.name, it.spot))
  var expected = ""
  for at, heard in shown {
    count = heard.recent_incidents(history)
    position = heard.complaint().position.text()
    expected.add("repeat {at + 1}: {heard.address()} ({position}), {in_thirty_days(count)}\n")
  }

  state = filed_in_order(history.map(heard => heard.complaint()))
  area = Area { center: complaint(0m, 0).position, radius: 501 * last_spot + 10 }
  expect repeats(state, area, two_by_midnight(), after: 0)
    == if shown.is_empty() { "OK no repeat sources in that area\n" } else { "{expected}OK\n" }
}

test "an incident that reaches two buildings with one address has one heading and two sources" {
  street = List.filled_by(9, at => complaint(0m, 2 + at * 2, "1 Elm St"))
  state = filed_in_order(
    [complaint(0m, 0), complaint(0m, 20, "12 Oak Street"), complaint(-24h, 20)] + street
  )
  reply = show(state, 1, two_by_midnight(), after: 0)
  expect reply.starts_with("incident 1 (open): music at 1 Elm St and 1 other address\n")
  expect reply.ends_with("""
      source: 12 Oak St, 1 incident in the last 30 days
      repeat source: 12 Oak Street, 2 incidents in the last 30 days, linked to 3
    OK

    """)
  expect list(state, two_by_midnight(), after: 0).lines()[2] == "  repeat source: 12 Oak Street"
}
