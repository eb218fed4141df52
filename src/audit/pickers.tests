// Audits what one device's pickers show, and when they ask.
import ../packet { Query }
import ../service { Service, Time }
import ../simulation { PickerChange }
import ./copies { Copies }

// Each Map is by kind.
pub type Pickers {
  shown: Map<Text, Set<Text>> = Map(),
  plugged_in: Time = 0s,
  last_asked: Map<Text, Time> = Map(),
  rescanned: Time? = none,
  asks_since_rescan: Map<Text, Int> = Map(),
}

pub fn Pickers.new() -> Pickers { Pickers {} }

pub fn Pickers.plug_in(edit self, now: Time) { @plugged_in = now }

// What they show is kept, since an event still has to say that they've emptied.
pub fn Pickers.lose_power(edit self) { self = Pickers { shown: @shown } }

pub fn Pickers.rescan(edit self, now: Time) {
  @rescanned = now
  @asks_since_rescan.clear()
}

fn row(service: Service) -> Text { "{service.name.text} {service.id.device} {service.id.slot}" }

pub fn Pickers.show(edit self, change: PickerChange) {
  @shown[change.kind] = Set.of(change.after.map(entry => row(entry.service)))
}

pub fn Pickers.check_shows(self, kind: Str, services: [Service]) {
  expect (@shown.get(kind) else Set<Text>()) == Set.of(services.map(service => row(service)))
}

// The latest time for a picker's next query.
pub fn Pickers.query_deadline(self, kind: Str) -> Time {
  asked = @last_asked.get(kind) else return @rescanned else (@plugged_in + 120ms)
  rescanned = @rescanned else return asked + 60s
  count = @asks_since_rescan.get(kind) else return max(rescanned, asked + 1s)
  asked + ([1s, 2s, 4s, 8s, 16s, 32s].get(count - 1) else 60s)
}

pub fn Pickers.send_query(edit self, query: Query, copies: Copies, now: Time) {
  if @last_asked.get(query.kind) is some(asked) { expect 1s <= now - asked <= 60s }
  @last_asked[query.kind] = now
  @asks_since_rescan.increment(query.kind)
  known = copies.in_picker(query.kind, now)
  expect query.known == Map.of(known, record => (record.service.id, record))
}
