// Judges one picker against what's really in its home. It's given the simulation only once all of
// an instant's events are done, so it doesn't matter in what order it hears of them.
import ./cache { Entry }
import ./score { Faults, Score }
import ./service { Address, ServiceId, Time }
import ./simulation { PickerChange, Simulation }

pub type Gauge {
  pub readonly address: Address,
  pub readonly kind: Text,
  pub readonly score: Score = Score(),
  pub readonly drop_outs: Int = 0,
  shown: Map<ServiceId, Text> = Map(),  // the name in each of the picker's entries
  has_clash: Bool = false,              // between two of those names
  lacking: Set<ServiceId> = Set(),      // within reach, with no good entry
  stale: Set<ServiceId> = Set(),        // with an entry that isn't good
}

pub fn Gauge.new(address: Address, kind: Str) -> Gauge { Gauge { address, kind } }

// Only the name counts, so an entry from before a restart is good again once the name is back.
fn is_good(id: ServiceId, name: Str, simulation: Simulation) -> Bool {
  device = simulation.device(id.device)
  offer = device.offers[id.slot]
  device.is_on and offer.is_in_use() and offer.service.name.text == name
}

fn Gauge.can_reach(self, id: ServiceId, simulation: Simulation) -> Bool {
  device = simulation.device(id.device)
  simulation.device(@address).is_on
    and simulation.network.connects(@address, id.device)
    and device.is_on
    and device.offers[id.slot].service.kind == @kind
}

// The picker has power and the service is within reach, but the picker has no entry with a name
// that the service is using.
spec fn Gauge.lacks(self, id: ServiceId, simulation: Simulation) -> Bool {
  device = simulation.device(id.device)
  offer = device.offers[id.slot]
  simulation.device(@address).is_on
    and device.is_on
    and simulation.network.connects(@address, id.device)
    and offer.service.kind == @kind
    and not (offer.is_in_use() and @shown.get(id) == offer.service.name.text)
}

// If a service was lacking, all of the time up to now has counted as missing and wrong, and no fill
// has got a time.
spec fn Gauge.counts_what_was_lacking(self, before: Gauge, now: Time) -> Bool {
  length = now - before.score.now
  @score.now == now
    and (before.lacking.is_empty()
      or (@score.missing == before.score.missing + length
        and @score.wrong == before.score.wrong + length
        and every fill in @score.ended { fill.took is none or before.score.ended.has(fill) }))
}

// Counts the time up to now, in which the picker was as it was last judged.
pub fn Gauge.catch_up(edit self, now: Time) {
  claim @counts_what_was_lacking(old self, now)
  claim if @lacking.is_empty() { @score.missing == old @score.missing }

  faults = Faults {
    is_missing: not @lacking.is_empty(),
    is_stale: not @stale.is_empty(),
    is_doubled: @has_clash,
  }

  @score.pass(now, faults)
}

// Call this whenever the service's name, its power or its entry comes or goes.
pub fn Gauge.judge(edit self, id: ServiceId, now: Time, simulation: Simulation) {
  require id.slot < simulation.device(id.device).offers.size
  claim @counts_what_was_lacking(old self, now)
  claim @lacking.has(id) == @lacks(id, simulation)
  claim every other: ServiceId {
    other == id or @lacking.has(other) == (old @lacking).has(other)
  }

  @catch_up(now)
  has_good_entry = @shown.get(id) is some(name) and is_good(id, name, simulation)
  mark(edit @lacking, id, not has_good_entry and @can_reach(id, simulation))
  mark(edit @stale, id, not has_good_entry and @shown.has(id))
}

fn mark(edit ids: Set<ServiceId>, id: ServiceId, belongs: Bool) {
  if belongs { ids.add(id) } else { _ = ids.swap_remove(id) }
}

// The device has got power, its network has grown or it has rescanned. In the first two cases, any
// service may have come within reach.
pub fn Gauge.start_fill(edit self, now: Time, simulation: Simulation) {
  claim @counts_what_was_lacking(old self, now)
  claim every device in 0..simulation.scenario.members.size {
    every slot in 0..simulation.device(device).offers.size {
      id = ServiceId { device, slot }
      if @lacks(id, simulation) { @lacking.has(id) }
    }
  }

  @catch_up(now)
  @score.start_fill()
  for device in 0..simulation.scenario.members.size {
    if not simulation.network.connects(@address, device) { continue }
    for slot in 0..simulation.device(device).offers.size {
      @judge(ServiceId { device, slot }, now, simulation)
    }
  }
}

// Its entries go with the change that follows.
pub fn Gauge.lose_power(edit self, now: Time) {
  claim @counts_what_was_lacking(old self, now)

  @catch_up(now)
  @score.lose_power()
  @lacking.clear()
}

pub fn Gauge.see(edit self, change: PickerChange, now: Time, simulation: Simulation) {
  claim @counts_what_was_lacking(old self, now)

  @catch_up(now)
  @shown = Map.of(change.after, entry => (entry.service.id, entry.service.name.text))
  @has_clash = Set.of(change.after.map(entry => entry.service.name.key)).size < change.after.size
  @drop_outs += change.before.count(entry => @has_dropped_out(entry, now, simulation))
  for entry in change.before { @judge(entry.service.id, now, simulation) }
  for entry in change.after { @judge(entry.service.id, now, simulation) }
}

fn Gauge.has_dropped_out(self, entry: Entry, now: Time, simulation: Simulation) -> Bool {
  service = entry.service
  simulation.device(@address).is_on
    and entry.expires <= now
    and @shown.get(service.id) != service.name.text
    and is_good(service.id, service.name.text, simulation)
}
