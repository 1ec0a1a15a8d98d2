// How staff close an incident.
part of incidents

// The number of a merged incident is refused, since whoever sent it may not have seen the rest.
pub fn State.close(edit self, id: IncidentId) {
  claim succeeds == ((old self).incident_at(id) == id and (old self).is_open(id))
  claim every other: Int {
    @is_open(other) == ((old self).is_open(other) and not (succeeds and other == id))
  }

  claim identical(@complaints, old @complaints)
  claim if fails { identical(self, old self) }
  claim identical(@withdrawn, old @withdrawn)
  claim if (old self).is_well_formed() { @is_well_formed() }

  if not @complaints.has(id) and not @withdrawn.has(id) { fail Refusal.no_incident }
  if @standing(id).incident != id { fail Refusal.merged }
  if not @open.has(id) { fail Refusal.closed }
  @open.remove(id)
}
