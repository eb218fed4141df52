// Audits the withheld answers of each instant, and works out the report's totals.
import ../device { Reason }
import ../service { Address, Service, ServiceId }
import ../simulation { Instant }
import ../summary { Summary }

pub type Tally {
  pub totals: Summary = Summary {},
  // This instant's withheld answers: those that the rules call for, and those that devices report.
  withheld: Map<(Address, Reason, ServiceId), Int> = Map(),
  reported: Map<(Address, Reason, ServiceId), Int> = Map(),
}

pub fn Tally.new() -> Tally { Tally {} }

pub fn Tally.start_instant(edit self, instant: Instant) {
  @withheld.clear()
  @reported.clear()
  for event in instant.events {
    :act(address, :withhold(reason, ids)) = event else continue
    for id in ids { @reported.increment((address, reason, id)) }
  }
}

// Every withheld answer is checked, but only those of the service's own device count as saved.
pub fn Tally.withhold(edit self, address: Address, reason: Reason, service: Service, count: Int) {
  if count == 0 { return }
  @withheld.get_or_insert((address, reason, service.id), 0) += count
  if service.id.device != address { return }
  match reason {
    :asker_knows => @totals.saved_by_asker += count
    :other_reply => @totals.saved_by_reply += count
  }
}

// How many askers the device says that its reply serves with this service.
pub fn Tally.reported_askers(self, address: Address, service: Service) -> Int {
  1 + (@reported.get((address, :other_reply, service.id)) else 0)
}

pub fn Tally.end_instant(self) { expect @reported == @withheld }
