// What one device should believe about services, from all that it has heard since it got power.
import ../packet { Record }
import ../service { Service, ServiceId, Time }

pub type Copies {
  expiries: Map<Service, Time> = Map(),         // the latest of all the copies heard
  picker_expiries: Map<Service, Time> = Map(),  // the same, of those heard since the last rescan
  goodbyes: Set<Service> = Set(),
  latest_claims: Map<ServiceId, Time> = Map(),  // the latest `since` in any copy or goodbye
}

pub fn Copies.new() -> Copies { Copies {} }

pub fn Copies.hear_record(edit self, record: Record, now: Time) {
  @note_claim(record.service)
  add_copy(edit @expiries, record, now)
  add_copy(edit @picker_expiries, record, now)
}

fn add_copy(edit expiries: Map<Service, Time>, record: Record, now: Time) {
  edit expires = expiries.get_or_insert(record.service, 0s)
  expires = max(expires, now - 5ms + record.left)
}

pub fn Copies.hear_goodbye(edit self, service: Service) {
  @note_claim(service)
  @goodbyes.add(service)
}

fn Copies.note_claim(edit self, service: Service) {
  edit latest = @latest_claims.get_or_insert(service.id, service.since)
  latest = max(latest, service.since)
}

pub fn Copies.rescan(edit self) { @picker_expiries.clear() }

// A device believes in each service under the latest name heard, until a goodbye or its last copy
// expires. Returns those, with the lifetime that's left. `expiries` has the copies that count.
fn Copies.live(self, expiries: Map<Service, Time>, now: Time) -> List<Record> {
  expiries.filter_map((service, expires) => {
    if expires <= now or @goodbyes.has(service) { return none }
    if @latest_claims[service.id] > service.since { return none }
    Record { service, left: expires - now }
  })
}

pub fn Copies.in_relay(self, now: Time) -> List<Record> { @live(@expiries, now) }

pub fn Copies.in_picker(self, kind: Str, now: Time) -> List<Record> {
  @live(@picker_expiries, now).filter(record => record.service.kind == kind)
}

pub fn Copies.should_show(self, kind: Str, now: Time) -> List<Service> {
  @in_picker(kind, now).map(record => record.service)
}
