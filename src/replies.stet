// The text of the replies. A reply's last line begins with OK or ERR, and no other line does.
import time
import ./addresses { Address, AddressKey }
import ./callers { Headcount }
import ./complaints { Kind, Noise, Reach }
import ./incidents { ComplaintId, Filing, Incident, IncidentId, Outcome, State }
import ./refusal { Refusal }
import ./sources { Area, has_reached_threshold, Repeat, RepeatRule, Standing, Threshold }

const page_size = 100
const max_links = 20

pub fn help(reach: Reach, threshold: Threshold) -> Text {
  """
    report NAME | PHONE | TIME | LAT,LON | ADDRESS | KIND
                             file a complaint; the place is where the noise is
    list                     list the open incidents
    show N                   show incident N, or the one that has complaint N
    close N                  close incident N
    repeats LAT,LON METERS   list the repeat sources in an area
    quit                     disconnect
    TIME is now, or like 2027-01-06T23:10:00-05:00. NAME may be blank.
    KIND is one of {Kind.all.map(kind => kind.name).join(", ")}.
    Complaints within {time.format_duration(reach.gap)} and {reach.distance} meters of each other are grouped.
    A source is a repeat at {threshold.with_noun("incident", "incidents")} in 30 days.
    OK

    """
}

pub fn refused(refusal: Refusal) -> Text { "ERR {refusal.name}: {refusal.advice}\n" }

pub fn confirmed(outcome: Outcome) -> Text {
  match outcome {
    :filed(filing) => filed(filing)
    :closed(incident) => "OK closed incident {incident}\n"
  }
}

fn filed(filing: Filing) -> Text {
  var reply = "OK complaint {filing.complaint} {filing.effect.name} incident {filing.incident}"
  if not filing.merged.is_empty() { reply.add(", and merged {numbers(filing.merged)} into it") }
  reply + "\n"
}

// Lists a page of the open incidents.
pub fn list(state: State, rule: RepeatRule, after: IncidentId) -> Text {
  claim before flag_line(flagged) {
    every address in flagged { has_reached_threshold(state, address.key, rule) }
  }

  if state.open.size() == 0 { return "OK no incidents are open\n" }

  var reply = "", standings = Map<AddressKey, Standing>()
  rest = state.open.all().after(after).limit(page_size + 1).keys()
  for id in rest.first_items(page_size) {
    incident = state.incident(id)
    reply.add(summary(incident))
    reply.add(
      flag_line(repeats_among(addresses_named(incident.noises), state, rule, edit standings))
    )
  }

  reply + end_of_page("list", rest)
}

// Many incidents may name one source, so `standings` keeps those that have been worked out.
fn repeats_among(
  addresses: [Address],
  state: State,
  rule: RepeatRule,
  edit standings: Map<AddressKey, Standing>,
) -> List<Address> {
  proved require are_right(standings, state, rule)
  claim are_right(standings, state, rule)
  claim result == addresses.filter(address => has_reached_threshold(state, address.key, rule))

  var flagged = List<Address>()
  for address in addresses {
    if not standings.has(address.key) {
      standings[address.key] = sources.standing(state, address.key, rule)
    }

    if standings[address.key].is_repeat { flagged.push(address) }
  }

  flagged
}

spec fn are_right(standings: Map<AddressKey, Standing>, state: State, rule: RepeatRule) -> Bool {
  every address, standing in standings {
    standing.is_repeat == has_reached_threshold(state, address, rule)
  }
}

fn flag_line(flagged: [Address]) -> Text {
  claim if flagged.first() is some(first) {
    result.starts_with("  repeat source: {first.text()}")
  } else {
    result.is_empty()
  }

  first = flagged.first() else return ""
  "  repeat source: {and_others(first, flagged.size - 1)}\n"
}

// Shows the incident that has complaint `id`, with a page of its complaints and their sources.
pub fn show(state: State, id: ComplaintId, rule: RepeatRule, after: ComplaintId) -> Text {
  claim before source_line(address, standing, _) {
    standing.is_repeat == has_reached_threshold(state, address.key, rule)
  }

  incident = state.incident(state.incident_of(id) else fail Refusal.missing)
  var reply = if incident.id == id { "" } else { "{id} is part of incident {incident.id}\n" }
  reply.add(summary(incident))

  rest = incident.noises[incident.noises.partition_point(((number, _)) => number <= after)..]
  page = rest.first_items(page_size)
  for (number, noise) in page {
    reply.add("  complaint {number}: {timestamp(noise.heard_at)}, {noise.kind.name}")
    reply.add(" at {noise.address.text()} ({noise.position.text()})\n")
  }

  for address in addresses_named(page) {
    linked = sources.linked_incidents(state, address.key).filter(other => other != incident.id)
    reply.add(source_line(address, sources.standing(state, address.key, rule), linked))
  }

  reply + end_of_page("show {incident.id}", rest.map(((number, _)) => number))
}

fn source_line(address: Address, standing: Standing, linked: [IncidentId]) -> Text {
  claim if standing.is_repeat {
    result.starts_with("  repeat source: {address.text()}, ")
  } else {
    result.starts_with("  source: {address.text()}, ")
  }

  label = if standing.is_repeat { "repeat source" } else { "source" }
  var line = "  {label}: {address.text()}, {recent_text(standing)}"
  if not linked.is_empty() {
    line.add(", linked to {numbers(linked.last_items(max_links))}")
  }

  if linked.size > max_links { line.add(" and {linked.size - max_links} earlier") }
  line + "\n"
}

// Lists a page of the repeat sources in an area. They're numbered by rank.
pub fn repeats(state: State, area: Area, rule: RepeatRule, after: Int) -> Text {
  claim before repeat_line(_, repeat) { has_reached_threshold(state, repeat.address.key, rule) }

  found = sources.repeats_in(state, area, rule)
  if found.is_empty() { return "OK no repeat sources in that area\n" }

  var reply = ""
  rest = List.filled_by(found.size, at => at + 1).filter(rank => rank > after)
  for rank in rest.first_items(page_size) { reply.add(repeat_line(rank, found[rank - 1])) }

  reply + end_of_page("repeats {area.center.text()} {area.radius}", rest)
}

fn repeat_line(rank: Int, repeat: Repeat) -> Text {
  claim result.starts_with("repeat {rank}: {repeat.address.text()}, ")

  "repeat {rank}: {repeat.address.text()}, {recent_text(repeat.standing)}\n"
}

// `rest` has the numbers of this page's items, and of at least one more if there are any.
fn end_of_page(command: Str, rest: [Int]) -> Text {
  if rest.size <= page_size { return "OK\n" }
  "OK for more, send: {command} after {rest[page_size - 1]}\n"
}

fn summary(incident: Incident) -> Text {
  // The count is printed under the number of the incident that it was taken from.
  claim result.starts_with("incident {incident.id} (")
  claim match incident.headcount {
    :fewer_than_three => result.ends_with("complainants: fewer than three\n")
    :exactly(count) => result.ends_with("complainants: {count.with_commas()}\n")
  }

  noises = incident.noises
  kinds =
    Kind.all.filter(kind => noises.any(((_, noise)) => noise.kind == kind)).map(kind => kind.name)
  status = if incident.is_open { "open" } else { "closed" }
  named = addresses_named(noises)
  place = and_others(named[0], named.size - 1)

  "incident {incident.id} ({status}): {kinds.join(", ")} at {place}\n"
    + "  {period(noises)}, {noises.size.with_noun("complaint", "complaints")}, "
    + "complainants: {headcount_text(incident.headcount)}\n"
}

// Each address once, as it was first written, with those that were named most at the front.
fn addresses_named(noises: [(ComplaintId, Noise)]) -> List<Address> {
  var mentions = Map<AddressKey, Int>(), named = List<Address>()
  for (_, Noise { address, .. }) in noises {
    if not mentions.has(address.key) { named.push(address) }
    mentions.increment(address.key)
  }

  named.sort_by_int(address => -mentions[address.key])
  named
}

fn and_others(address: Address, others: Int) -> Text {
  if others == 0 { return address.text() }
  "{address.text()} and {others.with_noun("other address", "other addresses")}"
}

fn period(noises: [(ComplaintId, Noise)]) -> Text {
  times = noises.map(((_, noise)) => noise.heard_at)
  (some(first), some(last)) = (times.min(), times.max()) else panic("an incident has a complaint")
  if first == last { timestamp(first) } else { "{timestamp(first)} to {timestamp(last)}" }
}

fn headcount_text(headcount: Headcount) -> Text {
  match headcount {
    :fewer_than_three => "fewer than three"
    :exactly(count) => count.with_commas()
  }
}

fn recent_text(standing: Standing) -> Text {
  "{standing.recent_incidents.with_noun("incident", "incidents")} in the last 30 days"
}

fn timestamp(moment: Moment) -> Text { time.Timestamp.of(moment).format_fixed(0) }

fn numbers(ids: [Int]) -> Text { ids.map(id => "{id}").join(", ") }
