// Holds every event of a run against the rules in NOTES.md. The auditor is written from those
// rules: it sees only the events, and calls none of the devices' code. This file passes each event
// to the others in its folder, which each follow one subject.
import ../device { Act, Renaming }
import ../network { Delivery }
import ../packet { Packet, Query, Record }
import ../scenario { Action, Scenario }
import ../service { Address, Service, Time }
import ../simulation { Instant }
import ../summary { Summary }
import ../wiring { Wiring }
import ./copies { Copies }
import ./debts { Debts }
import ./goodbyes { Goodbyes }
import ./names { Names }
import ./pickers { Pickers }
import ./recovery { Recovery }
import ./tally { Tally }
import ./terms { is_half_fresh, records_in }

// What the auditor knows of one device, since it was last plugged in.
data Watched { copies: Copies = Copies(), pickers: Pickers = Pickers(), debts: Debts = Debts() }

pub type Auditor {
  scenario: Scenario,
  answers_all: Bool,
  now: Time = 0s,
  wiring: Wiring,
  devices: List<Watched>,
  names: Names,
  goodbyes: Goodbyes = Goodbyes(),
  recovery: Recovery,
  tally: Tally = Tally(),
  promised: Map<Service, Time> = Map(),  // until when each service's own device has vouched for it
}

pub fn Auditor.new(scenario: Scenario, answers_all: Bool) -> Auditor {
  Auditor {
    scenario,
    answers_all,
    wiring: Wiring(scenario),
    devices: scenario.members.map(_ => Watched {}),
    names: Names(scenario),
    recovery: Recovery(scenario),
  }
}

pub fn Auditor.watch(edit self, instant: Instant) {
  expect instant.now > @now or @now == 0s
  @check_nothing_was_due(instant.now)

  @now = instant.now
  @tally.start_instant(instant)
  for address in 0..@devices.size { @drop_lapsed_debts(address) }
  for event in instant.events {
    match event {
      :step(action) => @watch_step(action)
      :arrival(delivery) => @watch_arrival(delivery)
      :act(address, act) => @watch_act(address, act)
      :picker(change) => @devices[change.device].pickers.show(change)
    }
  }

  @check_pickers(@now)
  @names.end_instant(@now)
  @goodbyes.end_instant()
  @tally.end_instant()
}

// Call this after the last instant, with what the report says.
pub fn Auditor.finish(edit self, summary: Summary, open_clashes: [(Service, Service)]) {
  @watch(Instant { now: @scenario.end - 1us, events: [] })
  @recovery.check_end(@names, @wiring, @now)
  @names.check_open_clashes(open_clashes, @wiring)
  expect summary == @tally.totals
}

// No event has come since the last instant, so this finds anything that was left too long.
fn Auditor.check_nothing_was_due(self, until: Time) {
  @wiring.check_done_by(until - 1us)
  @check_pickers(until - 1us)
  @check_debts(until)
  for address, device in @devices {
    @recovery.check(address, device.copies, @names, @wiring, until - 1us)
  }
}

fn Auditor.check_pickers(self, now: Time) {
  for address, device in @devices {
    for kind in @scenario.members[address].setup.picker_kinds {
      services = device.copies.should_show(kind, now)
      device.pickers.check_shows(kind, services)
      for service in services { expect now < @promised[service] }
      expect now <= device.pickers.query_deadline(kind) or not @wiring.is_on[address]
    }
  }
}

// What a device can answer with: its own names, and a relay's copies that have half left.
fn Auditor.answers(self, address: Address, now: Time) -> List<Record> {
  own = @names.in_use[address].map(service => Record { service, left: service.lifetime })
  if not @scenario.members[address].setup.is_relay { return own }
  copies = @devices[address].copies.in_relay(now)
  own + copies.filter(held => held.service.id.device != address and is_half_fresh(held))
}

fn Auditor.check_debts(self, now: Time) {
  for address, device in @devices {
    longest_wait = if @scenario.members[address].setup.is_relay { 14ms } else { 120ms }
    for debt in device.debts.owed {
      deadline = debt.asked + longest_wait
      if now <= deadline { continue }
      expect not @answers(address, deadline).any(answer => answer.service == debt.service)
    }
  }
}

fn Auditor.drop_lapsed_debts(edit self, address: Address) {
  @devices[address].debts.forget_lapsed(@now)
  if @devices[address].debts.owed.is_empty() { return }
  answers = @answers(address, @now)
  @devices[address].debts.drop_lapsed(answers, @answers_all)
}

// ## The scenario's steps

fn Auditor.watch_step(edit self, action: Action) {
  @wiring.watch_step(action, @now)
  @recovery.disturb(@now)
  match action {
    :plug_in(address) => @devices[address].pickers.plug_in(@now)
    :unplug(address) => @lose_power(address)
    :shut_down(address) => {
      @goodbyes.shut_down(address, @scenario.members[address].setup.services.size)
      @lose_power(address)
    }
    :rescan(address) => {
      @devices[address].copies.rescan()
      @devices[address].pickers.rescan(@now)
    }
    :join(_, _) => {}
  }
}

fn Auditor.lose_power(edit self, address: Address) {
  @names.lose_power(address)
  edit device = @devices[address]
  device.pickers.lose_power()
  device = Watched { pickers: device.pickers }
}

// ## What a device hears

fn Auditor.watch_arrival(edit self, delivery: Delivery) {
  @wiring.watch_arrival(delivery, @now)
  @tally.totals.packets_missed += delivery.missed_by.size
  if not delivery.missed_by.is_empty() { @recovery.disturb(@now) }
  for receiver in delivery.heard_by { @hear_packet(receiver, delivery.sender, delivery.packet) }
}

fn Auditor.hear_packet(edit self, receiver: Address, sender: Address, packet: Packet) {
  match packet {
    :probe(service) => @names.hear_claim(receiver, service.id.device, service)
    :goodbye(service) => @devices[receiver].copies.hear_goodbye(service)
    :query(query) => @hear_query(receiver, sender, query)
    :announcement(_) | :reply(_) => for record in records_in(packet) {
      @hear_record(receiver, sender, record)
    }
  }

  @drop_lapsed_debts(receiver)
}

// What a query lists is a challenge, but never a reason to give up a name, whoever is asking.
fn Auditor.hear_query(edit self, receiver: Address, asker: Address, query: Query) {
  @devices[receiver].debts.count_query(asker, query.kind)
  for _, held in query.known { @names.hear_of(receiver, held.service) }
  for answer in @answers(receiver, @now) {
    if answer.service.kind != query.kind { continue }
    is_known = query.known.any((_, held) => held.service == answer.service and is_half_fresh(held))
    if is_known and not @answers_all {
      @tally.withhold(receiver, :asker_knows, answer.service, 1)
    } else {
      @devices[receiver].debts.owe(asker, answer.service, @now)
    }
  }
}

fn Auditor.hear_record(edit self, receiver: Address, sender: Address, record: Record) {
  @names.hear_claim(receiver, sender, record.service)
  edit device = @devices[receiver]
  if record.service.id.device == sender { device.debts.drop_outranked(receiver, record.service) }
  device.copies.hear_record(record, @now)
  if @answers_all or not is_half_fresh(record) { return }
  count = if record.service.id.device == receiver and sender != receiver {
    device.debts.leave_to_relay(record.service)
  } else {
    device.debts.settle(record.service)
  }

  @tally.withhold(receiver, :other_reply, record.service, count)
}

// ## What a device does

fn Auditor.watch_act(edit self, address: Address, act: Act) {
  match act {
    :send(packet) => @send_packet(address, packet)
    :take_name(service) => {
      @names.take_name(address, service, @now)
      @goodbyes.take_name(service)
    }
    :rename(renaming) => @rename(address, renaming)
    :withhold(_, _) => {}  // The tally took these as the instant began.
  }
}

fn Auditor.rename(edit self, address: Address, renaming: Renaming) {
  given_up = renaming.given_up
  if @names.in_use[address].has(given_up) { @goodbyes.lose_name_in_use(given_up) }
  @names.rename(address, renaming, @wiring)
  _ = @devices[address].debts.settle(given_up)
  @tally.totals.renamings.push((@now, renaming))
}

fn Auditor.send_packet(edit self, address: Address, packet: Packet) {
  @wiring.watch_send(address, packet, @now)
  @tally.totals.packets_sent += 1
  for record in records_in(packet) {
    expect @answers(address, @now).has(record)
    if record.service.id.device == address { @promised[record.service] = @now + record.left }
    expect @now + record.left <= @promised[record.service]
  }

  match packet {
    :probe(service) => @names.send_probe(address, service)
    :query(query) => {
      edit device = @devices[address]
      device.pickers.send_query(query, device.copies, @now)
    }
    :reply(records) => @send_reply(address, records)
    :announcement(service) => @names.send_announcement(service, @now)
    :goodbye(service) => @goodbyes.send_goodbye(address, service)
  }
}

// A reply has all that's owed, and nothing else. Each asker after the first is an answer withheld.
fn Auditor.send_reply(edit self, address: Address, records: [Record]) {
  expect not records.is_empty()
  edit debts = @devices[address].debts
  for record in records {
    asker_count = debts.pay(record.service, @tally.reported_askers(address, record.service))
    expect asker_count > 0
    @tally.withhold(address, :other_reply, record.service, asker_count - 1)
    @tally.totals.answers_sent += 1
  }

  debts.end_reply()
}
