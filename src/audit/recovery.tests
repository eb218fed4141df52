// Holds each picker to the times that NOTES.md gives for rule 5.
import ../scenario { Scenario }
import ../service { Address, Time }
import ../wiring { Wiring }
import ./copies { Copies }
import ./names { Names }
import ./terms { is_rival, plain_key }

// The longest gap between queries, the longest wait to reply, and the packets' time on the way.
const time_to_ask = 60s + 120ms + 3 * 5ms

pub type Recovery { scenario: Scenario, calm_since: Time = 0s }

pub fn Recovery.new(scenario: Scenario) -> Recovery { Recovery { scenario } }

// The times start again at each step of the scenario, and at each lost packet.
pub fn Recovery.disturb(edit self, now: Time) { @calm_since = now }

fn Recovery.time_to_recover(self, kind: Str) -> Duration {
  offered = @scenario.members.flat_map(member => member.setup.services)
  lifetimes = offered.filter_map(each => if each.kind == kind { each.lifetime } else { none })
  max(lifetimes.max() else 0s, 61s + lifetimes.size * 1s)
}

pub fn Recovery.check(
  self,
  address: Address,
  copies: Copies,
  names: Names,
  wiring: Wiring,
  now: Time,
) {
  calm = now - @calm_since
  if calm < time_to_ask or not wiring.is_on[address] { return }  // No other time is shorter.

  for kind in @scenario.members[address].setup.picker_kinds {
    shown = copies.should_show(kind, now)
    present = names.services_near(address, wiring).filter(service => service.kind == kind)
    for service in present {
      expect shown.has(service) or now < names.taken[service] + 5ms
      expect not present.any(rival => is_rival(rival, service))
    }

    // The picker shows every service of the devices that it can reach, each under a name of its
    // own.
    if calm >= @time_to_recover(kind) {
      expect Set.of(shown) == Set.of(present)
      expect Set.of(shown.map(service => plain_key(service.name.text))).size
        == @count_offered(address, kind, wiring)
    }
  }
}

fn Recovery.count_offered(self, address: Address, kind: Str, wiring: Wiring) -> Int {
  var count = 0
  for other, member in @scenario.members {
    if wiring.is_on[other] and wiring.reaches(address, other) {
      count += member.setup.services.count(service => service.kind == kind)
    }
  }

  count
}

// Every home runs for long enough that its pickers have been held to all of rule 5.
pub fn Recovery.check_end(self, names: Names, wiring: Wiring, now: Time) {
  for address, member in @scenario.members {
    if not wiring.is_on[address] { continue }
    expect names.in_use[address].size == member.setup.services.size
    expect member.setup.picker_kinds.all(kind => now - @calm_since > @time_to_recover(kind))
  }
}
