// Runs random homes, and holds every event against the rules in NOTES.md. The auditor is written
// from those rules: it sees only the events, and calls none of the devices' code.
import ./device { Act }
import ./homes
import ./network { Delivery }
import ./packet { Packet, Record }
import ./parser { parse }
import ./scenario { Action, Scenario }
import ./service { Address, Service, Time }
import ./simulation { Instant, Simulation }
import ./wiring { Wiring }

// What the auditor knows of one device, since it was last plugged in.
data Watched {
  news: Map<Service, List<Time?>> = Map(),  // when each copy heard expires, or none for a goodbye
  shown: Map<Text, Set<Text>> = Map(),      // by kind
  last_asked: Map<Text, Time> = Map(),      // by kind
  probes: List<Service> = [],
  in_use: List<Service> = [],
  owed: List<(Service, Time)> = [],  // each with when it was asked for
}

type Auditor {
  scenario: Scenario,
  wiring: Wiring,
  devices: List<Watched>,
  promised: Map<Service, Time> = Map(),  // until when each service's own device has vouched for it
  claims_heard: List<(Address, Service)> = [],  // in this instant, and from their own devices
  unexplained_savings: List<Int>,  // for each device
  now: Time = 0s,
}

fn row(service: Service) -> Text { "{service.name.text} {service.id.device} {service.id.slot}" }

fn is_half_fresh(record: Record) -> Bool { (record.left - 5ms) * 2 >= record.service.lifetime }

fn is_older_rival(rival: Service, own: Service) -> Bool {
  rival.id != own.id
    and rival.kind == own.kind
    and rival.name.text.lower_ascii() == own.name.text.lower_ascii()
    and (rival.since, rival.id.device, rival.id.slot) < (own.since, own.id.device, own.id.slot)
}

fn records_in(packet: Packet) -> List<Record> {
  match packet {
    :announcement(service) => [Record { service, left: service.lifetime }]
    :reply(records) => records
    :probe(_) | :goodbye(_) | :query(_) => []
  }
}

// A picker shows each service under the latest name heard, until a goodbye or its last copy
// expires.
fn Watched.should_show(self, kind: Str, now: Time) -> List<Service> {
  @news.keys().filter(service => {
    service.kind == kind
      and not @news.any((other, _) => other.id == service.id and other.since > service.since)
      and not @news[service].has(none)
      and @news[service].any(expiry => expiry is some(time) and now < time)
  })
}

fn Auditor.check_pickers(self, now: Time) {
  for address, device in @devices {
    for kind in @scenario.members[address].setup.picker_kinds {
      services = device.should_show(kind, now)
      expect (device.shown.get(kind) else Set<Text>())
        == Set.of(services.map(service => row(service)))
      for service in services { expect now < @promised[service] }
    }
  }
}

fn Auditor.watch(edit self, instant: Instant) {
  // Nothing was due since the last instant, so this finds anything that was left too long.
  expect instant.now > @now or @now == 0s
  @wiring.check_done_by(instant.now - 1us)
  @check_pickers(instant.now - 1us)
  for device in @devices {
    expect device.owed.all(((_, asked)) => instant.now <= asked + 120ms)
  }

  @now = instant.now
  @claims_heard.clear()
  for event in instant.events {
    match event {
      :step(action) => @watch_step(action)
      :arrival(delivery) => {
        @wiring.watch_arrival(delivery, @now)
        for receiver in delivery.heard_by { @watch_arrival(receiver, delivery) }
      }
      :act(address, act) => @watch_act(address, act)
      :picker(change) => {
        rows = change.after.map(entry => row(entry.service))
        @devices[change.device].shown[change.kind] = Set.of(rows)
      }
    }
  }

  @check_pickers(@now)
  for (address, rival) in @claims_heard {
    expect not @devices[address].in_use.any(own => is_older_rival(rival, own))
  }

  // A relay also counts the answers that it could have given for others.
  for address, count in @unexplained_savings {
    expect count == 0 or (count > 0 and @scenario.members[address].setup.is_relay)
  }
}

fn Auditor.watch_step(edit self, action: Action) {
  @wiring.watch_step(action, @now)
  if action is :unplug(address) | :shut_down(address) {
    @devices[address] = Watched { shown: @devices[address].shown }
  }
}

fn Auditor.watch_arrival(edit self, receiver: Address, delivery: Delivery) {
  edit device = @devices[receiver]
  match delivery.packet {
    :probe(service) => @claims_heard.push((receiver, service))
    :goodbye(service) => device.news.get_or_insert(service, []).push(none)
    :query(query) => for service in device.in_use.filter(service => service.kind == query.kind) {
      if query.known.any((_, record) => record.service == service and is_half_fresh(record)) {
        @unexplained_savings[receiver] -= 1
      } else {
        device.owed.push((service, @now))
      }
    }
    :announcement(_) | :reply(_) => for record in records_in(delivery.packet) {
      if record.service.id.device == delivery.sender {
        @claims_heard.push((receiver, record.service))

        // The name is lost here, so a later record of the same packet has no answer to save.
        device.owed.retain(debt => not is_older_rival(record.service, debt.0))
      }

      device.news.get_or_insert(record.service, []).push(@now - 5ms + record.left)
      if is_half_fresh(record) {
        @unexplained_savings[receiver] -= device.settle(record.service)
      }
    }
  }
}

// Returns how many askers were waiting for the service.
fn Watched.settle(edit self, service: Service) -> Int {
  count = @owed.count(debt => debt.0 == service)
  @owed.retain(debt => debt.0 != service)
  count
}

fn Auditor.watch_act(edit self, address: Address, act: Act) {
  match act {
    :send(packet) => @watch_send(address, packet)
    :take_name(service) => {
      expect @devices[address].probes.count(probe => probe == service) == 3
      @devices[address].in_use.push(service)
    }
    :rename(renaming) => {
      expect @claims_heard.any(((hearer, rival)) => {
        hearer == address
          and rival.id.device == renaming.winner
          and is_older_rival(rival, renaming.given_up)
      })

      expect renaming.new_name != renaming.given_up.name.text
      @devices[address].in_use.retain(service => service != renaming.given_up)
      _ = @devices[address].settle(renaming.given_up)
    }
    :withhold(_, count) => @unexplained_savings[address] += count
  }
}

fn Auditor.watch_send(edit self, address: Address, packet: Packet) {
  @wiring.watch_send(address, packet, @now)
  edit device = @devices[address]
  if packet is :probe(service) { device.probes.push(service) }
  if packet is :query(query) {
    if device.last_asked.get(query.kind) is some(asked) { expect @now - asked >= 1s }
    device.last_asked[query.kind] = @now
    expect Set.of(query.known.keys())
      == Set.of(device.should_show(query.kind, @now).map(service => service.id))
  }

  for record in records_in(packet) {
    service = record.service
    if service.id.device != address {
      expect @now + record.left <= @promised[service]
      continue
    }

    expect device.in_use.has(service) and record.left == service.lifetime
    @promised[service] = @now + service.lifetime
    if packet is :reply(_) {
      asker_count = device.settle(service)
      expect asker_count > 0
      @unexplained_savings[address] -= asker_count - 1
    }
  }
}

// The services that a device could hear from now.
fn Auditor.services_near(self, address: Address) -> List<Service> {
  @devices
    .flat_map(device => device.in_use)
    .filter(service => @wiring.reaches(address, service.id.device))
}

// By now nothing has been lost for a long time.
fn Auditor.check_recovery(self) {
  for address, member in @scenario.members {
    if not @wiring.is_on[address] { continue }
    expect @devices[address].in_use.size == member.setup.services.size
    for kind in member.setup.picker_kinds {
      services = @services_near(address).filter(service => service.kind == kind)
      expect (@devices[address].shown.get(kind) else Set<Text>())
        == Set.of(services.map(service => row(service)))
      expect Set.of(services.map(service => service.name.text.lower_ascii())).size == services.size
    }
  }
}

// The report lists each clash on a network once, and none between networks that are apart.
fn Auditor.check_open_clashes(self, listed: [(Service, Service)]) {
  var clashes = Set<(Service, Service)>()
  for address, device in @devices {
    for own in device.in_use {
      for rival in @services_near(address) {
        if is_older_rival(rival, own) { clashes.add((rival, own)) }
      }
    }
  }

  expect listed.size == clashes.size
  expect clashes.all(((older, newer)) => listed.has((older, newer)) or listed.has((newer, older)))
}

fn audit(home: Str, seed: Int) {
  scenario = parse(home)
  var simulation = Simulation(scenario, seed)
  var auditor = Auditor {
    scenario,
    wiring: Wiring(scenario),
    devices: scenario.members.map(_ => Watched {}),
    unexplained_savings: scenario.members.map(_ => 0),
  }

  while simulation.advance() is some(instant) { auditor.watch(instant) }
  auditor.watch(Instant { now: scenario.end - 1us, events: [] })
  auditor.check_recovery()
  auditor.check_open_clashes(simulation.open_clashes())
}

test "every event in a random home keeps the rules, and the home recovers" (seed: Int) {
  set_time_limit(120s)
  audit(homes.random_home(seed), seed)
}

test "a home where a device hears its own defense just after it has lost the name" {
  audit(homes.late_defense, 640)
}

test "a home where one reply both takes a name and relays the answer for it" {
  audit(homes.claim_and_relayed_answer, -32377)
}
