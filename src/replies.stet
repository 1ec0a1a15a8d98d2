// The text of the replies. A reply's last line begins with OK or ERR, and no other line does.
import time
import ./callers { Headcount }
import ./complaints { Complaint, Kind }
import ./incidents { ComplaintId, Filing, IncidentId, State }
import ./refusal { Refusal }
import ./sources { Area, RepeatRule, Standing }

const page_size = 100

pub fn refused(refusal: Refusal) -> Text { "ERR {refusal.name}: {refusal.advice}\n" }

pub fn filed(filing: Filing) -> Text {
  var reply = "OK complaint {filing.complaint} {filing.effect.name} incident {filing.incident}"
  if not filing.merged.is_empty() { reply.add(", and merged {numbers(filing.merged)} into it") }
  reply + "\n"
}

// Lists a page of the open incidents.
pub fn list(state: State, after: IncidentId) -> Text {
  if state.open.size() == 0 { return "OK no incidents are open\n" }
  rest = state.open.all().after(after).limit(page_size + 1).keys()
  summaries = rest.first_items(page_size).map(incident => summary(state, incident))
  summaries.join("") + end_of_page("list", rest)
}

// Shows the incident that has complaint `id`, with a page of its complaints.
pub fn show(state: State, id: ComplaintId, after: ComplaintId) -> Text {
  incident = state.incident_of(id) else fail Refusal.missing
  var reply = if incident == id { "" } else { "{id} is part of incident {incident}\n" }
  reply.add(summary(state, incident))

  rest = state.complaints_in(incident).filter(((number, _)) => number > after)
  for (number, complaint) in rest.first_items(page_size) {
    reply.add("  complaint {number}: {timestamp(complaint.heard_at)}, {complaint.kind.name}")
    reply.add(" at {complaint.address.text} ({complaint.position.text()})\n")
  }

  reply + end_of_page("show {incident}", rest.map(((number, _)) => number))
}

// Lists a page of the repeat sources in an area. They're numbered by rank.
pub fn repeats(state: State, area: Area, rule: RepeatRule, after: Int) -> Text {
  found = sources.repeats_in(state, area, rule)
  if found.is_empty() { return "OK no repeat sources in that area\n" }

  var reply = ""
  rest = List.filled_by(found.size, at => at + 1).filter(rank => rank > after)
  for rank in rest.first_items(page_size) {
    repeat = found[rank - 1]
    reply.add("repeat {rank}: {repeat.address.text}, {recent_text(repeat.standing)}\n")
  }

  reply + end_of_page("repeats {area.center.text()} {area.radius}", rest)
}

// `rest` has the numbers of this page's items, and of at least one more if there are any.
fn end_of_page(command: Str, rest: [Int]) -> Text {
  if rest.size <= page_size { return "OK\n" }
  "OK for more, send: {command} after {rest[page_size - 1]}\n"
}

fn summary(state: State, incident: IncidentId) -> Text {
  complaints = state.complaints_in(incident).map(((_, complaint)) => complaint)
  kinds = Kind.all
    .filter(kind => complaints.any(complaint => complaint.kind == kind))
    .map(kind => kind.name)
  status = if state.open.has(incident) { "open" } else { "closed" }
  headcount = callers.headcount(complaints.map(complaint => complaint.complainant))

  "incident {incident} ({status}): {kinds.join(", ")} at {places(complaints)}\n"
    + "  {period(complaints)}, {complaints.size.with_noun("complaint", "complaints")}, "
    + "complainants: {headcount_text(headcount)}\n"
}

// The address that was named most, or first if there's a tie, and how many others there are.
fn places(complaints: [Complaint]) -> Text {
  var mentions = Map<Text, Int>()
  for complaint in complaints { mentions.increment(complaint.address.key) }

  most_named = complaints.min_by(complaint => -mentions[complaint.address.key])
    else panic("an incident has a complaint")
  others = mentions.size - 1
  if others == 0 { return most_named.address.text }
  "{most_named.address.text} and {others.with_noun("other address", "other addresses")}"
}

fn period(complaints: [Complaint]) -> Text {
  times = complaints.map(complaint => complaint.heard_at)
  (some(first), some(last)) = (times.min(), times.max()) else panic("an incident has a complaint")
  if first == last { timestamp(first) } else { "{timestamp(first)} to {timestamp(last)}" }
}

fn headcount_text(headcount: Headcount) -> Text {
  match headcount {
    :fewer_than_three => "fewer than three"
    :exactly(count) => "{count}"
  }
}

fn recent_text(standing: Standing) -> Text {
  "{standing.recent_incidents.with_noun("incident", "incidents")} in the last 30 days"
}

fn timestamp(moment: Moment) -> Text { time.Timestamp.of(moment).format_fixed(0) }

fn numbers(ids: [Int]) -> Text { ids.map(id => "{id}").join(", ") }
