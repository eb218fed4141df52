// What a device has heard about services, and until when it may believe it.
import ./packet { Record, transit }
import ./service { Service, ServiceId, Time }

pub data Entry { service: Service, expires: Time, is_withdrawn: Bool = false }

pub fn Entry.is_live(self, now: Time) -> Bool { not @is_withdrawn and now < @expires }

// A later claim replaces an earlier one, a goodbye is the last word on its claim, and otherwise the
// longer lifetime counts. So it doesn't matter in what order the news comes.
fn Entry.is_newer_than(self, other: Entry) -> Bool {
  (@service.since, @is_withdrawn, @expires)
    > (other.service.since, other.is_withdrawn, other.expires)
}

// Each service has one entry, so a new name replaces the old one even if the goodbye was lost.
// Dead entries are kept, so that stale news can't bring them back.
pub type Cache { pub readonly entries: Map<ServiceId, Entry> }
  claim every id, entry in @entries { entry.service.id == id }
  claim every method { @rules_out_all_that(old self) }

// The cache has heard a goodbye for this claim, or has heard of a later one.
pub spec fn Cache.rules_out(self, service: Service) -> Bool {
  @entries.get(service.id) is some(entry)
    and (entry.service.since > service.since
      or (entry.service.since == service.since and entry.is_withdrawn))
}

pub spec fn Cache.rules_out_all_that(self, before: Cache) -> Bool {
  every service: Service { not before.rules_out(service) or @rules_out(service) }
}

pub fn Cache.new() -> Cache { Cache { entries: Map() } }

fn Cache.merge(edit self, take entry: Entry) {
  id = entry.service.id
  if @entries.get(id) is some(held) and not entry.is_newer_than(held) { return }
  @entries[id] = entry
}

// Nothing lasts longer than it did before, except as one of these records says.
pub spec fn Cache.is_renewed_only_by(self, before: Cache, records: [Record], now: Time) -> Bool {
  every id, entry in @entries {
    before.entries.get(id) == entry or entry.is_withdrawn or any record in records {
      entry.service == record.service and entry.expires == now - transit + record.left
    }
  }
}

pub fn Cache.hear(edit self, record: Record, now: Time) {
  // The lifetime runs from the sending, so passing a record on never makes it last longer.
  claim every id, entry in @entries {
    (old @entries).get(id) == entry
      or entry == Entry { service: record.service, expires: now - transit + record.left }
  }

  @merge(Entry { service: record.service, expires: now - transit + record.left })
}

pub fn Cache.hear_goodbye(edit self, service: Service, now: Time) {
  claim every id, entry in @entries { (old @entries).get(id) == entry or entry.is_withdrawn }
  claim @rules_out(service)

  @merge(Entry { service, expires: now, is_withdrawn: true })
}

// Each service has to be heard of again. Its entry stays, since that may be all that's left of a
// goodbye for an earlier claim.
pub fn Cache.expire_all(edit self, now: Time) {
  claim every _, entry in @entries { entry.expires <= now }

  for _, edit entry in @entries { entry.expires = min(entry.expires, now) }
}

pub fn Cache.live_entries(self, now: Time) -> List<Entry> {
  claim every entry in result { now < entry.expires and not entry.is_withdrawn }
  claim every entry in result { @entries.values().has(entry) }
  claim every entry in result { not @rules_out(entry.service) }
  claim every entry in @entries.values() {
    if now < entry.expires and not entry.is_withdrawn { result.has(entry) }
  }

  @entries.values().filter(entry => entry.is_live(now))
}

// The record is of a live entry, and gives just the lifetime that's left.
pub spec fn Cache.has_copy(self, record: Record, now: Time) -> Bool {
  any entry in @entries.values() {
    entry.service == record.service
      and now < entry.expires
      and not entry.is_withdrawn
      and record.left == entry.expires - now
  }
}

// The live entries, as they would be sent now.
pub fn Cache.records(self, now: Time) -> List<Record> {
  claim every record: Record { result.has(record) == @has_copy(record, now) }

  @live_entries(now).map(entry => Record { service: entry.service, left: entry.expires - now })
}

// Returns none unless `records` has this service.
pub fn Cache.time_left(self, service: Service, now: Time) -> Duration? {
  claim every left: Duration { (result == left) == @has_copy(Record { service, left }, now) }

  entry = try @entries.get(service.id)
  if entry.service == service and entry.is_live(now) { entry.expires - now } else { none }
}
