// Audits how names are probed for, announced, defended and given up.
import ../device { Renaming }
import ../scenario { Scenario }
import ../service { Address, Service, ServiceId, Time }
import ../wiring { Wiring }
import ./terms { is_older_rival, is_plain, is_rival, plain_key }

pub type Names {
  scenario: Scenario,
  probes: List<List<Service>>,                     // for each device, since it was last plugged in
  pub readonly in_use: List<List<Service>>,        // for each device
  pub readonly taken: Map<Service, Time> = Map(),  // when each name's probing ended
  announced: Map<Service, Time> = Map(),           // when each name was last announced
  loss_counts: Map<ServiceId, Int> = Map(),
  yields: Set<(Text, ServiceId, ServiceId)> = Set(),  // the name, who gave it up, and to whom
  contests: List<(Service, Service)> = [],  // each claim that was given up, and the one that won
  // The rest are about this instant.
  claims_heard: List<(Address, Service)> = [],  // from their own devices
  outranked: Set<Service> = Set(),  // claims that have been made, and have heard a better one
  challenged: Set<Service> = Set(),  // names in use whose device has heard a rival
}

pub fn Names.new(scenario: Scenario) -> Names {
  for member in scenario.members {
    expect member.setup.services.all(service => is_plain(service.name))
  }

  empty = scenario.members.map(_ => List<Service>())
  Names { scenario, probes: empty, in_use: empty }
}

// The name that the user chose, with the next number after each loss.
fn Names.name_of(self, id: ServiceId) -> Text {
  chosen = @scenario.members[id.device].setup.services[id.slot].name
  if @loss_counts.get(id) is some(count) { "{chosen} ({count + 1})" } else { chosen }
}

// The services that a device could hear from now.
pub fn Names.services_near(self, address: Address, wiring: Wiring) -> List<Service> {
  @in_use.join([]).filter(service => wiring.reaches(address, service.id.device))
}

pub fn Names.lose_power(edit self, address: Address) {
  @probes[address].clear()
  @in_use[address].clear()
}

// Any mention of a rival calls for a defense, whoever makes it.
pub fn Names.hear_of(edit self, receiver: Address, rival: Service) {
  @challenged.extend(@in_use[receiver].filter(own => is_rival(rival, own)))
}

// Only a claim from the rival's own device is also a reason to give up a name.
pub fn Names.hear_claim(edit self, receiver: Address, sender: Address, rival: Service) {
  @hear_of(receiver, rival)
  if rival.id.device != sender { return }
  @claims_heard.push((receiver, rival))
  @outranked.extend(@probes[receiver].filter(own => is_older_rival(rival, own)))
}

pub fn Names.send_probe(edit self, address: Address, service: Service) {
  @probes[address].push(service)
}

pub fn Names.take_name(edit self, address: Address, service: Service, now: Time) {
  expect @probes[address].count(probe => probe == service) == 3
  expect service.name.text == @name_of(service.id)
  @in_use[address].push(service)
  @taken[service] = now
}

// Apart from the two that come with a name, an announcement needs a rival to answer, and however
// many rivals there are, no two are on their way at once.
pub fn Names.send_announcement(edit self, service: Service, now: Time) {
  if now != @taken[service] and now != @taken[service] + 1s {
    expect @challenged.has(service)
    expect @announced[service] + 5ms < now
  }

  @announced[service] = now
}

pub fn Names.rename(edit self, address: Address, renaming: Renaming, wiring: Wiring) {
  given_up = renaming.given_up
  (_, winner) = @claims_heard.first_where(((hearer, rival)) => {
    hearer == address and rival.id.device == renaming.winner and is_older_rival(rival, given_up)
  }) else panic("a name is only given up to a better claim that has just been heard")

  // However they're ranked, two services never each give up one name to the other.
  name = plain_key(given_up.name.text)
  expect not @yields.has((name, winner.id, given_up.id))
  @yields.add((name, given_up.id, winner.id))

  expect given_up.name.text == @name_of(given_up.id)
  @loss_counts.increment(given_up.id)
  expect renaming.new_name == @name_of(given_up.id)
  @contests.push((given_up, winner))
  @check_name_is_kept(given_up, wiring)
  _ = @outranked.swap_remove(given_up)
  @probes[address].retain(service => service != given_up)
  @in_use[address].retain(service => service != given_up)
}

// A name is left to nobody only if it had three rivals or more, and one that won it then restarted.
fn Names.check_name_is_kept(self, given_up: Service, wiring: Wiring) {
  name = plain_key(given_up.name.text)
  for device, member in @scenario.members {
    if not wiring.reaches(device, given_up.id.device) { continue }
    for slot, offered in member.setup.services {
      has_name = plain_key(@name_of(ServiceId { device, slot })) == name
      if has_name and offered.kind == given_up.kind { return }
    }
  }

  contests = @contests.filter(((loser, _)) => loser == given_up or is_rival(loser, given_up))
  expect contests.size >= 3
  expect contests.any(((_, winner)) => {
    contests.any(((loser, _)) => loser.id == winner.id and loser.since > winner.since)
  })
}

pub fn Names.end_instant(edit self, now: Time) {
  expect @outranked.is_empty()
  for (address, rival) in @claims_heard {
    expect not @in_use[address].any(own => is_older_rival(rival, own))
  }

  // A name that's kept has an announcement that arrives no sooner than its rival's packet did.
  for service in @challenged {
    is_kept = @in_use[service.id.device].has(service)
    expect not is_kept or @announced[service] + 5ms >= now
  }

  @claims_heard.clear()
  @challenged.clear()
}

// The report lists each clash on a network once, and none between networks that are apart.
pub fn Names.check_open_clashes(self, listed: [(Service, Service)], wiring: Wiring) {
  var clashes = Set<(Service, Service)>()
  for address, services in @in_use {
    for own in services {
      for rival in @services_near(address, wiring) {
        if is_older_rival(rival, own) { clashes.add((rival, own)) }
      }
    }
  }

  expect listed.size == clashes.size
  expect clashes.all(((older, newer)) => listed.has((older, newer)) or listed.has((newer, older)))
}
