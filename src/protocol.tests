fn at(text: Str) -> Moment { time.parse(text) else panic("not a time") }

fn parse_at_noon(line: Str) -> Request { parse(line, at("2027-01-07T12:00:00Z")) }

test "a report ignores case and spacing, and its time may have any offset" {
  :report(complaint) = parse_at_noon("  REPORT\tAnn|555-0101 |2027-01-06T23:10:00-05:00| Music ")
  expect complaint.heard_at == at("2027-01-07T04:10:00Z")
  expect complaint.kind == :music
}

test "a time may be up to five minutes ahead" {
  expect parse_at_noon("report Ann | 555-0101 | 2027-01-07T12:05:00Z | music") is :report(_)
  expect parse_at_noon("report Ann | 555-0101 | 2027-01-07T12:05:01Z | music") fails :future
}

test "a bad report is refused for the field that's wrong" {
  expect parse_at_noon("report Ann | 555-0101 | now") fails :usage
  expect parse_at_noon("report 555-0101 | Ann | now | music") fails :phone
  expect parse_at_noon("report Ann | 555-0101 | 2027-01-06T23:10:00 | music") fails :time
  expect parse_at_noon("report Ann | 555-0101 | now | loud") fails :kind
}

test "the advice on kinds names them all" {
  expect Refusal.kind.advice.contains(each(Kind.all).name)
}
