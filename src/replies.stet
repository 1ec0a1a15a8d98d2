// The text of the replies. A reply's last line begins with OK or ERR, and no other line does.
import time
import ./addresses { Address }
import ./callers { Headcount }
import ./complaints { Kind, Noise, Reach }
import ./incidents { ComplaintId, Filing, Incident, IncidentId, Outcome, Revision, State }
import ./ranking
import ./refusal { Refusal }
import ./sources { Area, has_reached_threshold, Repeat, RepeatRule, Sources, Tally, Threshold }

const page_size = 100
const max_links = 20
const none_open = "OK no incidents are open\n"

pub fn help(reach: Reach, threshold: Threshold) -> Text {
  """
    report NAME | PHONE | TIME | LAT,LON | ADDRESS | KIND
                             file a complaint; the place is where the noise is
    list                     list the open incidents
    list busiest             list them with the most complainants first
    show N                   show incident N, or the one that has complaint N
    close N                  close incident N
    correct N FIELD VALUE    change complaint N; divide several fields with |
    withdraw N               take complaint N out of its incident
    restore N                file a withdrawn complaint again
    repeats LAT,LON METERS   list the repeat sources in an area
    quit                     disconnect
    FIELD is time, position, address or kind.
    TIME is now, or like 2027-01-06T23:10:00-05:00. NAME may be blank.
    KIND is one of {Kind.all.map(kind => kind.name).join(", ")}.
    Complaints within {time.format_duration(reach.gap)} and {reach.distance} meters of each other are grouped.
    A source is a repeat at {threshold.with_noun("incident", "incidents")} in 30 days.
    OK

    """
}

pub fn refused(refusal: Refusal) -> Text { "ERR {refusal.code}: {refusal.advice}\n" }

pub fn confirmed(outcome: Outcome) -> Text {
  match outcome {
    :filed(filing) | :restored(filing) => filed(filing)
    :closed(incident) => "OK closed incident {incident}\n"
    :withdrew(it) => "OK withdrew complaint {it.complaint}{leaving_text(it.leaving)}\n"
    :corrected(revision) => corrected(revision)
  }
}

fn filed(filing: Filing) -> Text {
  "OK complaint {filing.complaint} {filing.effect.name} incident {filing.incident}"
    + "{merged_text(filing.merged)}\n"
}

fn corrected(revision: Revision) -> Text {
  "was {complaint_line(revision.complaint, revision.was)}"
    + "OK corrected complaint {revision.complaint} in incident {revision.incident}"
    + "{merged_text(revision.merged)}{leaving_text(revision.leaving)}\n"
}

fn merged_text(merged: [IncidentId]) -> Text {
  if merged.is_empty() { "" } else { ", and merged {numbers(merged)} into it" }
}

fn leaving_text(left: [IncidentId]) -> Text {
  if left.is_empty() { return "" }
  ", leaving {if left.size == 1 { "incident" } else { "incidents" }} {numbers(left)}"
}

// Lists a page of the open incidents.
pub fn list(state: State, rule: RepeatRule, after: IncidentId) -> Text {
  if state.open.size() == 0 { return none_open }

  rest = state.open.all().after(after).limit(page_size + 1).keys()
  listing(state, rest.first_items(page_size), rule) + end_of_page("list", rest)
}

// Lists a page of the open incidents, with the most complainants first. `after` is a rank.
pub fn busiest(state: State, rule: RepeatRule, after: Int) -> Text {
  require after >= 0

  // A page has the next hundred, and the one that it points to begins just after them.
  claim before listing(_, ids, _) {
    all = ranking.busiest_first(state)
    ids == all[min(after, all.size)..].first_items(100)
  }

  claim if ranking.busiest_first(state).size > after + 100 {
    result.ends_with("OK for more, send: list busiest after {after + 100}\n")
  } else if ranking.busiest_first(state).size > 0 {
    result.ends_with("OK\n")
  }

  ranked = ranking.busiest_first(state)
  if ranked.is_empty() { return none_open }

  rest = ranks_after(after, ranked.size)
  page = rest.first_items(page_size).map(rank => ranked[rank - 1])
  listing(state, page, rule) + end_of_page("list busiest", rest)
}

// Each incident's summary, and its flag if it has one.
fn listing(state: State, ids: [IncidentId], rule: RepeatRule) -> Text {
  claim before flag_line(flagged) {
    every mention in flagged { is_repeat(state, mention, rule) }
  }

  page = ids.map(id => state.incident(id))

  // Many incidents may share an address, so their sources are found together.
  found = sources.find(state, page.flat_map(incident => incident.noises.map(it => it.0)), rule)

  var reply = ""
  for incident in page {
    reply.add(summary(incident))
    reply.add(flag_line(repeats_among(sources_named(incident.noises, found), found, state, rule)))
  }

  reply
}

fn repeats_among(
  named: [Mention],
  found: Sources,
  state: State,
  rule: RepeatRule,
) -> List<Mention> {
  proved require every id, source in found {
    source.tally.is_repeat == has_reached_threshold(state, id, rule)
  }

  claim result == named.filter(mention => has_reached_threshold(state, mention.complaint, rule))

  named.filter(mention => found[mention.complaint].tally.is_repeat)
}

// Whether the mention is a saved complaint's, and that complaint's source deserves a flag.
spec fn is_repeat(state: State, mention: Mention, rule: RepeatRule) -> Bool {
  state.noise_at(mention.complaint)?.address == mention.address
    and has_reached_threshold(state, mention.complaint, rule)
}

fn flag_line(flagged: [Mention]) -> Text {
  claim if flagged.first() is some(first) {
    result.starts_with("  repeat source: {first.address.text()}")
  } else {
    result.is_empty()
  }

  first = flagged.first() else return ""
  "  repeat source: {and_others(first.address, flagged.size - 1)}\n"
}

// Shows the incident that has complaint `id`, with a page of its complaints and their sources.
pub fn show(state: State, id: ComplaintId, rule: RepeatRule, after: ComplaintId) -> Text {
  claim before source_line(mention, tally, _) { tally.is_repeat == is_repeat(state, mention, rule) }

  if state.left_by(id) is some(left) {
    return "complaint {id} was withdrawn{leaving_text(left)}\nOK\n"
  }

  incident = state.incident(state.incident_of(id) else fail Refusal.no_incident)
  var reply = if incident.id == id { "" } else { "{id} is part of incident {incident.id}\n" }
  reply.add(summary(incident))

  rest = incident.noises[incident.noises.partition_point(((number, _)) => number <= after)..]
  page = rest.first_items(page_size)
  for (number, noise) in page { reply.add("  {complaint_line(number, noise)}") }

  found = sources.find(state, page.map(it => it.0), rule)
  for mention in sources_named(page, found) {
    source = found[mention.complaint]
    linked = sources.linked_incidents(state, source).filter(other => other != incident.id)
    reply.add(source_line(mention, source.tally, linked))
  }

  reply + end_of_page("show {incident.id}", rest.map(((number, _)) => number))
}

fn complaint_line(id: ComplaintId, noise: Noise) -> Text {
  mark = if noise.is_corrected { ", corrected" } else { "" }
  "complaint {id}: {timestamp(noise.heard_at)}, {noise.kind.name}"
    + " at {noise.address.text()} ({noise.position.text()}){mark}\n"
}

fn source_line(mention: Mention, tally: Tally, linked: [IncidentId]) -> Text {
  claim if tally.is_repeat {
    result.starts_with("  repeat source: {mention.address.text()}, ")
  } else {
    result.starts_with("  source: {mention.address.text()}, ")
  }

  label = if tally.is_repeat { "repeat source" } else { "source" }
  var line = "  {label}: {mention.address.text()}, {recent_text(tally)}"
  if not linked.is_empty() {
    line.add(", linked to {numbers(linked.last_items(max_links))}")
  }

  if linked.size > max_links { line.add(" and {linked.size - max_links} earlier") }
  line + "\n"
}

// Lists a page of the repeat sources in an area. They're numbered by rank.
pub fn repeats(state: State, area: Area, rule: RepeatRule, after: Int) -> Text {
  claim before repeat_line(_, repeat) {
    state.noise_at(repeat.complaint) == repeat.noise
      and has_reached_threshold(state, repeat.complaint, rule)
  }

  found = sources.repeats_in(state, area, rule)
  if found.is_empty() { return "OK no repeat sources in that area\n" }

  var reply = ""
  rest = ranks_after(after, found.size)
  for rank in rest.first_items(page_size) { reply.add(repeat_line(rank, found[rank - 1])) }

  reply + end_of_page("repeats {area.center.text()} {area.radius}", rest)
}

fn repeat_line(rank: Int, repeat: Repeat) -> Text {
  claim result.starts_with(
    "repeat {rank}: {repeat.noise.address.text()} ({repeat.noise.position.text()}), "
  )

  Noise { address, position, .. } = repeat.noise
  "repeat {rank}: {address.text()} ({position.text()}), {recent_text(repeat.tally)}\n"
}

// Ranks are counted from 1.
fn ranks_after(after: Int, last: Size) -> List<Int> {
  List.filled_by(max(last - after, 0), at => after + at + 1)
}

// `rest` has the numbers of this page's items, and of at least one more if there are any.
fn end_of_page(command: Str, rest: [Int]) -> Text {
  if rest.size <= page_size { return "OK\n" }
  "OK for more, send: {command} after {rest[page_size - 1]}\n"
}

fn summary(incident: Incident) -> Text {
  // The count is printed under the number of the incident that it was taken from.
  claim result.starts_with("incident {incident.id} (")
  claim match incident.headcount {
    :fewer_than_three => result.ends_with("complainants: fewer than three\n")
    :exactly(count) => result.ends_with("complainants: {count.with_commas()}\n")
  }

  noises = incident.noises
  kinds =
    Kind.all.filter(kind => noises.any(((_, noise)) => noise.kind == kind)).map(kind => kind.name)
  status = if incident.is_open { "open" } else { "closed" }
  named = most_named(noises, (_, address) => address.key)
  place = and_others(named[0].address, named.size - 1)

  "incident {incident.id} ({status}): {kinds.join(", ")} at {place}\n"
    + "  {period(noises)}, {noises.size.with_noun("complaint", "complaints")}, "
    + "complainants: {headcount_text(incident.headcount)}\n"
}

// An address, as one complaint wrote it.
data Mention { complaint: ComplaintId, address: Address }

fn sources_named(noises: [(ComplaintId, Noise)], found: Sources) -> List<Mention> {
  claim every mention in result { is_among(mention, noises) }

  most_named(noises, (id, _) => found[id].first)
}

// The first mention with each key, with the keys that were named most at the front.
fn most_named<K: Key + Copy>(
  noises: [(ComplaintId, Noise)],
  key_of: fn(ComplaintId, Address) -> K,
) -> List<Mention> {
  claim every mention in result { is_among(mention, noises) }

  var counts = Map<K, Int>(), named = List<Mention>()
  for (complaint, Noise { address, .. }) in noises {
    key = key_of(complaint, address)
    if not counts.has(key) { named.push(Mention { complaint, address }) }
    counts.increment(key)
  }

  named.sort_by_int(it => -counts[key_of(it.complaint, it.address)])
  named
}

spec fn is_among(mention: Mention, noises: [(ComplaintId, Noise)]) -> Bool {
  any (id, noise) in noises { id == mention.complaint and noise.address == mention.address }
}

fn and_others(address: Address, others: Int) -> Text {
  if others == 0 { return address.text() }
  "{address.text()} and {others.with_noun("other address", "other addresses")}"
}

fn period(noises: [(ComplaintId, Noise)]) -> Text {
  times = noises.map(((_, noise)) => noise.heard_at)
  (some(first), some(last)) = (times.min(), times.max()) else panic("an incident has a complaint")
  if first == last { timestamp(first) } else { "{timestamp(first)} to {timestamp(last)}" }
}

fn headcount_text(headcount: Headcount) -> Text {
  match headcount {
    :fewer_than_three => "fewer than three"
    :exactly(count) => count.with_commas()
  }
}

fn recent_text(tally: Tally) -> Text {
  "{tally.recent_incidents.with_noun("incident", "incidents")} in the last 30 days"
}

fn timestamp(moment: Moment) -> Text { time.Timestamp.of(moment).format_fixed(0) }

fn numbers(ids: [Int]) -> Text { ids.map(id => "{id}").join(", ") }
