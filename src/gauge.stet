// Judges one picker against what's really in its home. Every call that takes the simulation comes
// after all of the instant's events.
import ./score { Faults, Score }
import ./service { Address, ServiceId, Time }
import ./simulation { PickerChange, Simulation }

pub type Gauge {
  pub readonly address: Address,
  pub readonly kind: Text,
  pub readonly score: Score = Score(),
  pub readonly drop_outs: Int = 0,
  shown: Map<ServiceId, Text> = Map(),  // the name in each of the picker's entries
  has_clash: Bool = false,              // between two of those names
  faults: Faults = Faults {},           // when it was last judged
  pub has_news: Bool = false,           // whether anything may have changed them since
}

pub fn Gauge.new(address: Address, kind: Str) -> Gauge { Gauge { address, kind } }

// Only the name counts, so an entry from before a restart is good again once the name is back.
fn is_good(id: ServiceId, name: Str, simulation: Simulation) -> Bool {
  device = simulation.device(id.device)
  offer = device.offers[id.slot]
  device.is_on and offer.is_in_use() and offer.service.name.text == name
}

// Counts the time up to now, with the faults that the picker was last judged to have.
pub fn Gauge.catch_up(edit self, now: Time) { @score.pass(now, @faults) }

pub fn Gauge.start_fill(edit self, now: Time) {
  @catch_up(now)
  @score.start_fill()
  @has_news = true
}

pub fn Gauge.lose_power(edit self, now: Time) {
  @catch_up(now)
  @score.lose_power()
  @has_news = true
}

pub fn Gauge.see(edit self, change: PickerChange, now: Time, simulation: Simulation) {
  @shown = Map.of(change.after, entry => (entry.service.id, entry.service.name.text))
  @has_clash = Set.of(change.after.map(entry => entry.service.name.key)).size < change.after.size
  @has_news = true
  if not simulation.device(@address).is_on { return }

  for entry in change.before {
    service = entry.service
    has_expired = entry.expires <= now and @shown.get(service.id) != service.name.text
    if has_expired and is_good(service.id, service.name.text, simulation) { @drop_outs += 1 }
  }
}

pub fn Gauge.judge(edit self, now: Time, simulation: Simulation) {
  @catch_up(now)
  @has_news = false
  @faults = if simulation.device(@address).is_on {
    Faults {
      is_missing: @lacks_a_service(simulation),
      is_stale: @shown.any((id, name) => not is_good(id, name, simulation)),
      is_doubled: @has_clash,
    }
  } else {
    Faults {}
  }
}

fn Gauge.lacks_a_service(self, simulation: Simulation) -> Bool {
  for other in 0..simulation.scenario.members.size {
    device = simulation.device(other)
    if not (device.is_on and simulation.network.connects(@address, other)) { continue }
    for offer in device.offers {
      service = offer.service
      if service.kind != @kind { continue }
      if not offer.is_in_use() or @shown.get(service.id) != service.name.text { return true }
    }
  }

  false
}
