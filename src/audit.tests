// Runs random homes, and holds every event against the rules in NOTES.md. The auditor is written
// from those rules: it sees only the events, and calls none of the devices' code.
import random
import ./audit/copies { Copies }
import ./audit/goodbyes { Goodbyes }
import ./audit/names { Names }
import ./audit/pickers { Pickers }
import ./audit/recovery { Recovery }
import ./audit/terms { is_half_fresh, is_older_rival, records_in }
import ./device { Act, Reason, Renaming }
import ./homes
import ./network { Delivery }
import ./packet { Packet, Query, Record }
import ./parser { parse }
import ./scenario { Action, Scenario }
import ./service { Address, Service, ServiceId, Time }
import ./simulation { Instant, Simulation }
import ./summary { Summary }
import ./wiring { Wiring }

// An answer that a device has yet to give.
data Wanted {
  service: Service,
  asker: Address,
  query_number: Int,  // among those of its kind that the device has heard from this asker
  asked: Time,
  is_second_chance: Bool,
}

// What the auditor knows of one device, since it was last plugged in.
data Watched {
  copies: Copies = Copies(),
  pickers: Pickers = Pickers(),
  owed: List<Wanted> = [],
  // With --answer-all, a relay may still pay these, if its copy is renewed before its wait is over.
  lapsed: List<Wanted> = [],
  query_counts: Map<(Address, Text), Int> = Map(),  // by asker and kind
  // Its own answers that it has left to a relay, each with the number of the query that wanted it.
  left_to_relay: Set<(Address, Service, Int)> = Set(),
  // The number of the query that was next to come when it last left an answer to a relay.
  second_chances: Map<(Address, Service), Int> = Map(),
}

type Auditor {
  scenario: Scenario,
  answers_all: Bool,
  wiring: Wiring,
  devices: List<Watched>,
  names: Names,
  goodbyes: Goodbyes = Goodbyes(),
  promised: Map<Service, Time> = Map(),  // until when each service's own device has vouched for it
  // This instant's withheld answers: those that the rules call for, and those that devices
  // reported.
  withheld: Map<(Address, Reason, ServiceId), Int> = Map(),
  reported_withheld: Map<(Address, Reason, ServiceId), Int> = Map(),
  totals: Summary = Summary {},  // what the report should add up to
  recovery: Recovery,
  now: Time = 0s,
}

// What a device can answer with: its own names, and a relay's copies that have half left.
fn Auditor.answers(self, address: Address, now: Time) -> List<Record> {
  own = @names.in_use[address].map(service => Record { service, left: service.lifetime })
  if not @scenario.members[address].setup.is_relay { return own }
  copies = @devices[address].copies.in_relay(now)
  own + copies.filter(held => held.service.id.device != address and is_half_fresh(held))
}

// Forgets the debts that the device can no longer pay, which are neither sent nor saved.
fn Auditor.drop_lapsed_debts(edit self, address: Address, now: Time) {
  @devices[address].lapsed.retain(debt => now <= debt.asked + 14ms)
  if @devices[address].owed.is_empty() { return }
  answers = @answers(address, now)
  edit device = @devices[address]
  lapsed = device.owed.filter(debt => not answers.any(answer => answer.service == debt.service))
  device.owed.retain(debt => not lapsed.has(debt))
  if @answers_all { device.lapsed.append(lapsed) }
}

fn Auditor.check_debts(self, now: Time) {
  for address, device in @devices {
    longest_wait = if @scenario.members[address].setup.is_relay { 14ms } else { 120ms }
    for debt in device.owed {
      deadline = debt.asked + longest_wait
      if now <= deadline { continue }
      expect not @answers(address, deadline).any(answer => answer.service == debt.service)
    }
  }
}

// Every withheld answer is checked, but only those of the service's own device count as saved.
fn Auditor.withhold(edit self, address: Address, reason: Reason, service: Service, count: Int) {
  if count == 0 { return }
  @withheld.get_or_insert((address, reason, service.id), 0) += count
  if service.id.device != address { return }
  match reason {
    :asker_knows => @totals.saved_by_asker += count
    :other_reply => @totals.saved_by_reply += count
  }
}

fn Auditor.check_pickers(self, now: Time) {
  for address, device in @devices {
    for kind in @scenario.members[address].setup.picker_kinds {
      services = device.copies.should_show(kind, now)
      device.pickers.check_shows(kind, services)
      for service in services { expect now < @promised[service] }
      expect now <= device.pickers.query_deadline(kind) or not @wiring.is_on[address]
    }
  }
}

fn withheld_in(instant: Instant) -> Map<(Address, Reason, ServiceId), Int> {
  var counts = Map<(Address, Reason, ServiceId), Int>()
  for event in instant.events {
    :act(address, :withhold(reason, ids)) = event else continue
    for id in ids { counts.increment((address, reason, id)) }
  }

  counts
}

fn Auditor.watch(edit self, instant: Instant) {
  // Nothing was due since the last instant, so this finds anything that was left too long.
  expect instant.now > @now or @now == 0s
  @wiring.check_done_by(instant.now - 1us)
  @check_pickers(instant.now - 1us)
  @check_debts(instant.now)
  for address, device in @devices {
    @recovery.check(address, device.copies, @names, @wiring, instant.now - 1us)
  }

  @now = instant.now
  @withheld.clear()
  @reported_withheld = withheld_in(instant)
  for address in 0..@devices.size { @drop_lapsed_debts(address, @now) }
  for event in instant.events {
    match event {
      :step(action) => @watch_step(action)
      :arrival(delivery) => {
        @wiring.watch_arrival(delivery, @now)
        @totals.packets_missed += delivery.missed_by.size
        if not delivery.missed_by.is_empty() { @recovery.disturb(@now) }
        for receiver in delivery.heard_by { @watch_arrival(receiver, delivery) }
      }
      :act(address, act) => @watch_act(address, act)
      :picker(change) => @devices[change.device].pickers.show(change)
    }
  }

  @check_pickers(@now)
  @names.end_instant(@now)
  @goodbyes.end_instant()
  expect @reported_withheld == @withheld
}

fn Auditor.watch_step(edit self, action: Action) {
  @wiring.watch_step(action, @now)
  @recovery.disturb(@now)
  match action {
    :plug_in(address) => @devices[address].pickers.plug_in(@now)
    :unplug(address) => @lose_power(address)
    :shut_down(address) => {
      @goodbyes.shut_down(address, @scenario.members[address].setup.services.size)
      @lose_power(address)
    }
    :rescan(address) => {
      @devices[address].copies.rescan()
      @devices[address].pickers.rescan(@now)
    }
    :join(_, _) => {}
  }
}

fn Auditor.lose_power(edit self, address: Address) {
  @names.lose_power(address)
  edit device = @devices[address]
  device.pickers.lose_power()
  device = Watched { pickers: device.pickers }
}

fn Auditor.watch_arrival(edit self, receiver: Address, delivery: Delivery) {
  match delivery.packet {
    :probe(service) => @names.hear_claim(receiver, service.id.device, service)
    :goodbye(service) => @devices[receiver].copies.hear_goodbye(service)
    :query(query) => @watch_question(receiver, delivery.sender, query)
    :announcement(_) | :reply(_) => for record in records_in(delivery.packet) {
      @watch_record(receiver, delivery.sender, record)
    }
  }

  @drop_lapsed_debts(receiver, @now)
}

// What a query lists is a challenge, but never a reason to give up a name, whoever is asking.
fn Auditor.watch_question(edit self, receiver: Address, asker: Address, query: Query) {
  @devices[receiver].query_counts.increment((asker, query.kind))
  for _, held in query.known { @names.hear_of(receiver, held.service) }
  for answer in @answers(receiver, @now) {
    if answer.service.kind != query.kind { continue }
    is_known = query.known.any((_, held) => held.service == answer.service and is_half_fresh(held))
    if is_known and not @answers_all {
      @withhold(receiver, :asker_knows, answer.service, 1)
    } else {
      @devices[receiver].owe(asker, answer.service, @now)
    }
  }
}

fn Watched.owe(edit self, asker: Address, service: Service, now: Time) {
  query_number = @query_counts[(asker, service.kind)]
  is_second_chance = @second_chances.get((asker, service)) == query_number
    or @owed.any(
      debt => debt.asker == asker and debt.service == service and not debt.is_second_chance
    )
  @owed.push(Wanted { service, asker, query_number, asked: now, is_second_chance })
}

fn Auditor.watch_record(edit self, receiver: Address, sender: Address, record: Record) {
  @names.hear_claim(receiver, sender, record.service)
  edit device = @devices[receiver]
  if record.service.id.device == sender {
    // The name is lost here, so a later record of the same packet has no answer to save.
    device.owed.retain(debt => {
      debt.service.id.device != receiver or not is_older_rival(record.service, debt.service)
    })
  }

  device.copies.hear_record(record, @now)
  if @answers_all or not is_half_fresh(record) { return }
  count = if record.service.id.device == receiver and sender != receiver {
    device.leave_to_relay(record.service)
  } else {
    device.settle(record.service)
  }

  @withhold(receiver, :other_reply, record.service, count)
}

// Returns how many askers the device leaves to a relay that has answered for its own service.
fn Watched.leave_to_relay(edit self, service: Service) -> Int {
  left = @owed.filter(debt => debt.service == service and not debt.is_second_chance)
  for debt in left {
    // Whatever the rule, this mustn't happen to two queries running.
    expect not @left_to_relay.has((debt.asker, service, debt.query_number - 1))
    @left_to_relay.add((debt.asker, service, debt.query_number))
    @second_chances[(debt.asker, service)] = @query_counts[(debt.asker, service.kind)] + 1
  }

  @owed.retain(debt => not left.has(debt))
  left.size
}

// Returns how many askers were waiting for the service.
fn Watched.settle(edit self, service: Service) -> Int {
  count = @owed.count(debt => debt.service == service)
  @owed.retain(debt => debt.service != service)
  count
}

fn Auditor.watch_act(edit self, address: Address, act: Act) {
  match act {
    :send(packet) => @watch_send(address, packet)
    :take_name(service) => {
      @names.take_name(address, service, @now)
      @goodbyes.take_name(service)
    }
    :rename(renaming) => @watch_renaming(address, renaming)
    :withhold(_, _) => {}
  }
}

fn Auditor.watch_renaming(edit self, address: Address, renaming: Renaming) {
  given_up = renaming.given_up
  if @names.in_use[address].has(given_up) { @goodbyes.lose_name_in_use(given_up) }
  @names.rename(address, renaming, @wiring)
  _ = @devices[address].settle(given_up)
  @totals.renamings.push((@now, renaming))
}

fn Auditor.watch_send(edit self, address: Address, packet: Packet) {
  @wiring.watch_send(address, packet, @now)
  @totals.packets_sent += 1
  for record in records_in(packet) {
    expect @answers(address, @now).has(record)
    if record.service.id.device == address { @promised[record.service] = @now + record.left }
    expect @now + record.left <= @promised[record.service]
  }

  match packet {
    :probe(service) => @names.send_probe(address, service)
    :query(query) => {
      edit device = @devices[address]
      device.pickers.send_query(query, device.copies, @now)
    }
    :reply(records) => @watch_reply(address, records)
    :announcement(service) => @names.send_announcement(service, @now)
    :goodbye(service) => @goodbyes.send_goodbye(address, service)
  }
}

// A reply has all that's owed, and nothing else. Each asker after the first is an answer withheld.
fn Auditor.watch_reply(edit self, address: Address, records: [Record]) {
  expect not records.is_empty()
  for record in records {
    var asker_count = @devices[address].settle(record.service)
    lapsed_count = @devices[address].lapsed.count(debt => debt.service == record.service)
    if lapsed_count > 0 {
      // No event shows whether their wait ended while the copy was too old.
      shared_count = @reported_withheld.get((address, :other_reply, record.service.id)) else 0
      expect asker_count <= shared_count + 1 <= asker_count + lapsed_count
      asker_count = shared_count + 1
    }

    expect asker_count > 0
    @withhold(address, :other_reply, record.service, asker_count - 1)
    @totals.answers_sent += 1
  }

  expect @devices[address].owed.is_empty()
  @devices[address].lapsed.clear()
}

// Returns the run's renamings.
fn audit(home: Str, seed: Int, answers_all: Bool = false) -> List<(Time, Renaming)> {
  scenario = parse(home)
  var simulation = Simulation(scenario, seed, answers_all), summary = Summary {}
  var auditor = Auditor {
    scenario,
    answers_all,
    wiring: Wiring(scenario),
    names: Names(scenario),
    recovery: Recovery(scenario),
    devices: scenario.members.map(_ => Watched {}),
  }

  while simulation.advance() is some(instant) {
    auditor.watch(instant)
    summary.add(instant)
  }

  auditor.watch(Instant { now: scenario.end - 1us, events: [] })
  auditor.recovery.check_end(auditor.names, auditor.wiring, auditor.now)
  auditor.names.check_open_clashes(simulation.open_clashes(), auditor.wiring)
  expect summary == auditor.totals
  summary.renamings
}

test "every event in a random home keeps the rules, and it recovers in time" (seed: Int) {
  set_time_limit(120s)
  _ = audit(homes.random_home(:quick, seed), seed)
}

test "so does a home with lifetimes of both seconds and minutes" (seed: Int) {
  set_time_limit(120s)
  _ = audit(homes.random_home(:mixed, seed), seed)
}

test "so does a home with lifetimes of up to 75 minutes" (seed: Int) {
  set_time_limit(120s)
  _ = audit(homes.random_home(:slow, seed), seed)
}

// A run is the same up to an added step, so the first one shows when the second should lose power.
fn audit_restarting_rival(seed: Int, answers_all: Bool = false) {
  home = homes.random_rivals(seed)
  var rng = random.new(seed)
  renamings = audit(home, seed, answers_all)
  (at, renaming) = rng.choice(renamings) else panic("all of its services want one name")
  restart = homes.random_restart([renaming.winner, renaming.given_up.id.device], at, edit rng)
  _ = audit(home + restart, seed, answers_all)
}

test "so does a home where a rival restarts just as a clash is settled" (seed: Int) {
  set_time_limit(120s)
  audit_restarting_rival(seed)
}

test "so does a home whose pickers seldom hear its relays" (seed: Int) {
  set_time_limit(120s)
  _ = audit(homes.random_unheard_relays(seed), seed)
}

// These are tests of their own, so that they take no runs from those above.
test "with --answer-all, so does a home with lifetimes of seconds" (seed: Int) {
  set_time_limit(120s)
  _ = audit(homes.random_home(:quick, seed), seed, answers_all: true)
}

test "with --answer-all, so does a home with both seconds and minutes" (seed: Int) {
  set_time_limit(120s)
  _ = audit(homes.random_home(:mixed, seed), seed, answers_all: true)
}

test "with --answer-all, so does a home with up to 75 minutes" (seed: Int) {
  set_time_limit(120s)
  _ = audit(homes.random_home(:slow, seed), seed, answers_all: true)
}

test "with --answer-all, so does a home where a rival restarts" (seed: Int) {
  set_time_limit(120s)
  audit_restarting_rival(seed, answers_all: true)
}

test "with --answer-all, so does a home whose relays are seldom heard" (seed: Int) {
  set_time_limit(120s)
  _ = audit(homes.random_unheard_relays(seed), seed, answers_all: true)
}

test "so does a home with rescans" (seed: Int, pace: homes.Pace, answers_all: Bool) {
  set_time_limit(120s)
  _ = audit(homes.with_rescans(homes.random_home(pace, seed), seed), seed, answers_all)
}

test "so does one with rescans whose relays are seldom heard" (seed: Int, answers_all: Bool) {
  set_time_limit(120s)
  _ = audit(homes.with_rescans(homes.random_unheard_relays(seed), seed), seed, answers_all)
}

test "so does one with rescans whose services all want one name" (seed: Int, answers_all: Bool) {
  set_time_limit(120s)
  _ = audit(homes.with_rescans(homes.random_rivals(seed), seed), seed, answers_all)
}

test "rivals whose probes cross get names of their own, whenever the winner restarts" {
  set_time_limit(120s)
  var is_ever_left_to_nobody = false
  lose_probe = "at 0s join l m\nlose 100% from c to b between 0s and 300ms"
  b_misses_c = each(lose_probe, "at 25ms join l m")
  for off_ms in 18..32 {
    for on_ms in off_ms..off_ms + 12 {
      restart = "at {off_ms}ms unplug c\nat {on_ms}ms plug c"
      renamings = audit("{homes.crossing_probes}\n{b_misses_c}\n{restart}", 872)
      if renamings.count(((_, renaming)) => renaming.new_name == "TV (2)") == 3 {
        is_ever_left_to_nobody = true
      }
    }
  }

  expect is_ever_left_to_nobody
}

test "a home where only a picker has heard both rivals" {
  _ = audit(homes.hidden_clash, 1, each(false, true))
}

test "a home where a device hears its own defense just after it has lost the name" {
  _ = audit(homes.late_defense, 640, each(false, true))
}

test "a home where one reply both takes a name and relays the answer for it" {
  _ = audit(homes.claim_and_relayed_answer, -32377, each(false, true))
}

test "a home where a relay's copy grows too old just before another reply renews it" {
  _ = audit(homes.copy_lapses_in_a_relay, 3569287181, each(false, true))
}

test "a home where a relay's copy grows too old, and is renewed before its reply is due" {
  _ = audit(homes.copy_renewed_in_a_relay, 4, each(false, true))
}
