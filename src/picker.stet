// A device picker: it lists the services of one kind, and decides when to ask for them.
import random { Rng }
import ./cache { Cache, Entry }
import ./packet { Query, Record, transit }
import ./service { Service, Time }

// The time between queries doubles from the shortest to the longest. The longest is also how long a
// picker may take to notice the services of a network that has been joined to its own.
const shortest_gap = 1s
const longest_gap = 60s

// A picker also asks when a service has this many thousandths of its lifetime left.
const refresh_points: [Int; 4] = [200, 150, 100, 50]

// With less, the shortest gap between queries could make a healthy service drop out of a picker.
pub const shortest_lifetime = 5s

pub type Picker {
  pub readonly kind: Text,
  pub readonly cache: Cache = Cache(),
  last_asked: Time? = none,
  regular_due: Time,
  gap: Duration = shortest_gap,
  // Thousandths by which this picker's refreshes are late. Pickers hear the same replies, so
  // without this they would all ask at once. With it, the first one's query serves the rest.
  lateness: Int,
}
  // Rule 5's times rest on this.
  claim @gap <= 60s and (@last_asked is not some(asked) or @regular_due <= asked + 60s)

pub fn Picker.open(kind: Str, now: Time, edit rng: Rng) -> Picker {
  Picker { kind, regular_due: now + rng.between(20, 120) * 1ms, lateness: rng.below(20) }
}

// The picker asks by this time, whatever it hears meanwhile.
pub spec fn Picker.deadline(self) -> Time {
  if @last_asked is some(asked) { max(@regular_due, asked + 1s) } else { @regular_due }
}

// The picker asks by now, or else as soon as a second has passed since it last did.
pub spec fn Picker.asks_at_once(self, now: Time) -> Bool {
  @deadline() <= now or (@last_asked is some(asked) and @deadline() == asked + 1s)
}

pub fn Picker.hear(edit self, record: Record, now: Time) {
  claim @last_asked == old @last_asked and @deadline() == (old self).deadline()
  claim @cache.is_renewed_only_by(old @cache, [record], now)

  if record.service.kind == @kind { @cache.hear(record, now) }
}

pub fn Picker.hear_goodbye(edit self, service: Service, now: Time) {
  claim @last_asked == old @last_asked and @deadline() == (old self).deadline()
  claim @cache.is_renewed_only_by(old @cache, [], now)

  if service.kind == @kind { @cache.hear_goodbye(service, now) }
}

// The picker has nothing to show from now on, and has forgotten no goodbye.
pub spec fn Picker.is_emptied(self, before: Picker, now: Time) -> Bool {
  @kind == before.kind
    and @cache.rules_out_all_that(before.cache)
    and every _, entry in @cache.entries { entry.expires <= now }
}

// Empties the picker and starts its queries again. The first still waits for the shortest gap since
// the last one.
pub fn Picker.rescan(edit self, now: Time) {
  claim @last_asked == old @last_asked
  claim @is_emptied(old self, now)
  claim @asks_at_once(now) and @deadline() <= (old self).deadline()

  @cache.expire_all(now)
  @regular_due = min(@regular_due, now)
  @gap = shortest_gap
}

// What the picker shows, in order of name.
pub fn Picker.contents(self, now: Time) -> List<Entry> {
  claim every entry in result { now < entry.expires and not entry.is_withdrawn }
  claim is_permutation(result, @cache.live_entries(now))

  var entries = @cache.live_entries(now)
  entries.sort_by(entry => (entry.service.name.key[..], entry.service.id.device))
  entries
}

// The first of an entry's refresh points that has had no query since.
fn Picker.refresh_due(self, entry: Entry) -> Time? {
  for point in refresh_points {
    left = entry.service.lifetime / 1000 * (point - @lateness)
    due = entry.expires - left.round_down(1ms)
    if @last_asked is not some(asked) or asked < due { return due }
  }

  none
}

fn Picker.query_due(self, now: Time) -> Time {
  claim if @last_asked is some(asked) { result >= asked + 1s }

  var due = @regular_due
  for _, entry in @cache.entries {
    if entry.is_live(now) and @refresh_due(entry) is some(refresh) { due = min(due, refresh) }
  }

  if @last_asked is some(asked) { max(due, asked + shortest_gap) } else { due }
}

// When the picker next has to ask, or to drop a service.
pub fn Picker.next_due(self, now: Time) -> Time {
  claim result <= @deadline()
  claim if @last_asked is some(asked) { result <= asked + 60s }
  claim every _, entry in @cache.entries { not entry.is_live(now) or result <= entry.expires }

  var due = @query_due(now)
  for _, entry in @cache.entries {
    if entry.is_live(now) { due = min(due, entry.expires) }
  }

  due
}

// Returns a query, if one is due.
pub fn Picker.wake(edit self, now: Time) -> Query? {
  claim if result is not none and old @last_asked is some(asked) { now >= asked + 1s }
  claim if old @last_asked is some(asked) and now >= asked + 60s { result is not none }
  claim if result is none { now < (old self).deadline() and identical(self, old self) }
  claim @last_asked == if result is none { old @last_asked } else { now }
  claim identical(@cache, old @cache)
  claim if result is some(query) {
    every _, record in query.known { @cache.has_copy(record, now) }
  }

  if now < @query_due(now) { return none }
  @last_asked = now
  @regular_due = now + @gap
  @gap = min(@gap * 2, longest_gap)
  known = Map.of(@cache.records(now), record => (record.service.id, record))
  Query { kind: @kind, known }
}
