import ./complaints { Complaint }
import ./samples { filed_in_order, noise }

fn at_one_am() -> RepeatRule { RepeatRule { threshold: 3, now: samples.midnight() + 1h } }

test "an incident is shown with its complaints, and under the address that was named most" {
  state = filed_in_order([
    noise(20m, 0, "14 Oak St"),
    noise(0m, 9, "1 Elm St"),
    noise(0m, 1, "12 Oak Street"),
    Complaint { ..noise(10m, 1, "12 oak st"), kind: :party },
  ])
  expect show(state, 1, at_one_am(), after: 0) == """
    incident 1 (open): music, party at 12 Oak Street and 1 other address
      2027-01-07T00:00:00Z to 2027-01-07T00:20:00Z, 3 complaints, complainants: fewer than three
      complaint 1: 2027-01-07T00:20:00Z, music at 14 Oak St (0.000000,0.000000)
      complaint 3: 2027-01-07T00:00:00Z, music at 12 Oak Street (0.000000,0.000500)
      complaint 4: 2027-01-07T00:10:00Z, party at 12 oak st (0.000000,0.000500)
      source: 12 Oak Street, 1 incident in the last 30 days
      source: 14 Oak St, 1 incident in the last 30 days
    OK

    """
}

test "the number of a complaint or of a merged incident leads to the incident that has it" {
  state = filed_in_order([noise(0m, 0), noise(0m, 4), noise(0m, 2)])
  id = each(2, 3)
  expect show(state, id, at_one_am(), after: 0)
    == "{id} is part of incident 1\n" + show(state, 1, at_one_am(), after: 0)
  expect show(state, each(0, 4), at_one_am(), after: 0) fails :missing
}

test "a phone number that an earlier release saved in an address is never printed" {
  state = filed_in_order([noise(0m, 0, "12 Oak St, call 212-555-0101")])
  rule = RepeatRule { ..at_one_am(), threshold: 1 }
  area = Area { center: noise(0m, 0).position, radius: 10 }
  for reply in [show(state, 1, rule, 0), list(state, rule, 0), repeats(state, area, rule, 0)] {
    expect reply.contains("12 Oak St, call ###-###-####") and not reply.contains("555")
  }
}

type FewCallers = Int where 0 <= it <= 4

test "an incident's text depends on its callers only by a count of three or more" (
  more: List<FewCallers>,
) {
  who = [0] + more
  count = Set.of(who).size
  reply =
    show(filed_in_order(who.map(caller => noise(0m, 0, caller: caller))), 1, at_one_am(), after: 0)
  from_one_caller =
    show(filed_in_order(who.map(_ => noise(0m, 0, caller: 9))), 1, at_one_am(), after: 0)

  expect from_one_caller.contains("complainants: fewer than three\n")
  expect reply
    == if count < 3 {
      from_one_caller
    } else {
      from_one_caller.replace("fewer than three", "{count}")
    }
}

test "a long incident is shown in pages" {
  state = filed_in_order(List.filled(200, noise(0m, 0)))
  (first, second) = (show(state, 1, at_one_am(), after: 0), show(state, 1, at_one_am(), after: 100))
  expect first.count("  complaint ") == 100 and second.count("  complaint ") == 100
  expect first.ends_with("\nOK for more, send: show 1 after 100\n")
  expect second.contains("  complaint 101:") and second.ends_with("\nOK\n")
}

test "the list has just the open incidents" {
  var state = filed_in_order([noise(0m, 0), noise(0m, 9, "1 Elm St")])
  state.close(1)
  expect list(state, at_one_am(), after: 0) == """
    incident 2 (open): music at 1 Elm St
      2027-01-07T00:00:00Z, 1 complaint, complainants: fewer than three
    OK

    """

  state.close(2)
  expect list(state, at_one_am(), after: 0) == "OK no incidents are open\n"
}

test "closing incidents between pages of the list doesn't skip any" {
  var state = filed_in_order(List.filled_by(101, day => noise(24h * day, 0)))
  first = list(state, at_one_am(), after: 0)
  expect first.count("(open)") == 100 and first.ends_with("OK for more, send: list after 100\n")

  state.close(1)
  second = list(state, at_one_am(), after: 100)
  expect second.starts_with("incident 101 ") and second.ends_with("\nOK\n")
}

test "repeat sources are listed in pages" {
  state = filed_in_order(List.filled_by(101, house => noise(0m, 0, "{house.zero_pad(3)} Oak St")))
  area = Area { center: noise(0m, 0).position, radius: 10 }
  rule = RepeatRule { threshold: 1, now: samples.midnight() }

  first = repeats(state, area, rule, after: 0)
  expect first.count("Oak St") == 100
  expect first.ends_with("OK for more, send: repeats 0.000000,0.000000 10 after 100\n")
  expect repeats(state, area, rule, after: 100)
    == "repeat 101: 100 Oak St, 1 incident in the last 30 days\nOK\n"
}

test "an incident is linked to the others at its address, and only a repeat source is flagged" {
  nights = [40, 2, 1, 0].map(days => noise(-24h * days, 0))
  state = filed_in_order(nights + [noise(0m, 1, "14 Oak St"), noise(0m, 9, "1 Elm St")])

  expect show(state, 4, at_one_am(), after: 0).ends_with("""
      repeat source: 12 Oak St, 3 incidents in the last 30 days, linked to 1, 2, 3
      source: 14 Oak St, 1 incident in the last 30 days
    OK

    """)
  expect list(state, at_one_am(), after: 3) == """
    incident 4 (open): music at 12 Oak St and 1 other address
      2027-01-07T00:00:00Z, 2 complaints, complainants: fewer than three
      repeat source: 12 Oak St
    incident 6 (open): music at 1 Elm St
      2027-01-07T00:00:00Z, 1 complaint, complainants: fewer than three
    OK

    """
}

test "only the latest twenty links are spelled out" {
  state = filed_in_order(List.filled_by(23, night => noise(24h * (night - 22), 0)))
  reply = show(state, 23, at_one_am(), after: 0)
  expect reply.contains("linked to 3, 4, ") and reply.contains(", 22 and 2 earlier\n")
}
