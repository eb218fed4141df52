// The rules that one device follows. It takes packets and the time, and returns what it does. It
// knows nothing of the network, or of other devices apart from what their packets say.
part device_terms

import random { Rng }
import ./cache { Cache }
import ./offer { Offer }
import ./packet { Packet, Query, Record, transit }
import ./picker { Picker }
import ./responder { Debt, Responder, has_enough_left, is_listed, stands_in_for }
import ./service { Address, Service, ServiceId, Time }

// A restart gives each claim a new rank. Until this long after the power went, a rival's packet may
// be from one that has since given way to the old rank, so yielding to it could make both lose.
const restart_time = 2 * transit

pub data ServiceSetup { kind: Text, name: Text, lifetime: Duration }

pub data Setup {
  services: List<ServiceSetup> = [],
  picker_kinds: List<Text> = [],
  is_relay: Bool = false,  // whether it also answers for other devices, from what it has overheard
}

pub table Reason | explanation: Str {
  asker_knows    | "the asker's copy had enough lifetime left"
  other_reply    | "another reply had enough lifetime left"
}

pub data Renaming { given_up: Service, new_name: Text, winner: Address }

pub type Act =
  | send(Packet)
  | take_name(Service)
  | rename(Renaming)
  | withhold(Reason, List<ServiceId>)  // a service is here once for each answer

// How many of the answers that a device withheld count as saved. What a relay holds back for
// another device doesn't, or each relay would count the same answer again.
pub fn count_saved(address: Address, withheld: [ServiceId]) -> Int {
  withheld.count(id => id.device == address)
}

pub type Device {
  address: Address,
  picker_kinds: List<Text>,
  is_relay: Bool,
  rng: Rng,
  pub readonly is_on: Bool = false,
  earliest_start: Time = 0s,         // for its offers, after a loss of power
  pub readonly offers: List<Offer>,  // whose names and owed goodbyes outlast a loss of power
  pub readonly pickers: List<Picker> = [],
  responder: Responder,
  overheard: Cache = Cache(),  // other devices' services, which only a relay keeps
}
  // So a relay can't answer for one of its own names from a copy, before or after it's in use.
  claim every offer in @offers { offer.service.id.device == @address }
  claim every _, entry in @overheard.entries { entry.service.id.device != @address }

// The device starts with its power off.
pub fn Device.new(address: Address, setup: Setup, rng: Rng, answers_all: Bool = false) -> Device {
  var offers = List<Offer>()
  for slot, wanted in setup.services {
    offers.push(
      Offer(ServiceId { device: address, slot }, wanted.kind, wanted.name, wanted.lifetime)
    )
  }

  Device {
    address,
    picker_kinds: setup.picker_kinds,
    is_relay: setup.is_relay,
    rng,
    offers,
    responder: Responder(answers_all),
  }
}

pub fn Device.plug_in(edit self, now: Time) {
  require not @is_on
  claim every offer in @offers {
    offer.sent == 0 and offer.starts == max(now, old @earliest_start)
  }

  claim @offers.size == (old @offers).size
  claim every slot, before in old @offers { @offers[slot].goodbye_owed == before.goodbye_owed }

  @is_on = true
  for edit offer in @offers { offer.start(max(now, @earliest_start), edit @rng) }
  for kind in @picker_kinds { @pickers.push(Picker.open(kind, now, edit @rng)) }
}

// The power goes, with no time to tell anyone.
pub fn Device.unplug(edit self, now: Time) {
  claim not @is_on and @pickers.is_empty() and @overheard.entries.is_empty()
  claim @responder.owed.is_empty() and @responder.left_to_relay.is_empty()
  claim @responder.answers_all == old @responder.answers_all
  claim @earliest_start == now + 10ms
  claim @offers == old @offers

  @is_on = false
  @earliest_start = now + restart_time
  @pickers.clear()
  @responder = Responder(@responder.answers_all)
  @overheard = Cache()
}

// An orderly stop, which withdraws the device's services first.
pub fn Device.shut_down(edit self, now: Time) -> List<Act> {
  require @is_on
  claim @earliest_start == now + 10ms

  // It says each goodbye that it owes, in order, and nothing else. None is left to be said again.
  claim result == owed_goodbyes(old @offers)
  claim every offer in @offers { offer.goodbye_owed is none }

  var goodbyes = List<Act>()
  for edit offer in @offers {
    if offer.withdraw() is some(goodbye) { goodbyes.push(:send(goodbye)) }
  }

  @unplug(now)
  goodbyes
}

// The viewer has pressed "Search again".
pub fn Device.rescan(edit self, now: Time) {
  require @is_on
  claim identical(self, Device { ..old self, pickers: @pickers })
  claim @pickers.size == (old @pickers).size
  claim every at, before in old @pickers { @pickers[at].is_emptied(before, now) }
  claim every picker in @pickers { picker.asks_at_once(now) }
  claim @puts_off_no_query(old self)

  for edit picker in @pickers { picker.rescan(now) }
}

pub fn Device.services_in_use(self) -> List<Service> {
  if not @is_on { return [] }
  @offers.filter_map(offer => if offer.is_in_use() { offer.service } else { none })
}

// What the device could tell an asker now. A relay's copy is only an answer while it has enough
// lifetime left. After that the service's own device has to speak, which renews every copy.
fn Device.answers(self, now: Time) -> List<Record> {
  claim every record: Record { result.has(record) == @can_give(record, now) }

  own = @services_in_use().map(service => Record.fresh(service))
  own + @overheard.records(now).filter(record => has_enough_left(record))
}

// Whether `answers` has this service. A relay asks for each record that it hears, so this doesn't
// build the whole list.
fn Device.can_answer_for(self, service: Service, now: Time) -> Bool {
  claim result == any left: Duration { @can_give(Record { service, left }, now) }

  (@is_on and @offers.any(offer => offer.is_in_use() and offer.service == service))
    or (@overheard.time_left(service, now) is some(left)
      and has_enough_left(Record { service, left }))
}

// When the device next needs `wake`, unless it hears something first.
pub fn Device.next_due(self, now: Time) -> Time? {
  claim if @is_on and not @responder.owed.is_empty() {
    result is some(due) and due <= @responder.due
  }

  claim every picker in @pickers {
    every _, entry in picker.cache.entries {
      if @is_on and entry.is_live(now) { result is some(due) and due <= entry.expires }
    }
  }

  claim every picker in @pickers {
    if @is_on { result is some(due) and due <= picker.deadline() }
  }

  if not @is_on { return none }
  var times = @offers.filter_map(offer => offer.next_due())
  for picker in @pickers { times.push(picker.next_due(now)) }
  if @responder.next_due() is some(due) { times.push(due) }
  times.min()
}

// Does whatever is due.
pub fn Device.wake(edit self, now: Time) -> List<Act> {
  // Once the reply is due, every answer that's owed and can still be given is sent. Until then,
  // nothing that's owed is forgotten.
  claim if @is_on and old @responder.due <= now {
    @responder.owed.is_empty() and every record: Record {
      if (old self).can_give(record, now) and (old @responder).owes(record.service) {
        replies_with(result, record)
      }
    }
  } else {
    @responder == old @responder
  }

  claim @responder.left_to_relay == old @responder.left_to_relay

  // Each picker's query is sent, or else isn't due yet and is no further off.
  claim every at, before in old @pickers {
    not @is_on
      or asks_for(result, before.kind)
      or (now < before.deadline() and @pickers[at].deadline() == before.deadline())
  }

  // It neither passes on nor keeps a copy for longer than it was told.
  claim @may_do(result, now)
  claim @is_renewed_only_by(old self, [], now)

  claim @is_on == old @is_on
  claim @offers.size == (old @offers).size
  claim every slot, before in old @offers {
    counts_what_is_sent(before, @offers[slot], result, now)
  }

  var acts = List<Act>()
  if not @is_on { return acts }

  for edit offer in @offers {
    was_in_use = offer.is_in_use()
    packet = offer.wake(now) else continue
    if offer.is_in_use() and not was_in_use { acts.push(:take_name(offer.service)) }
    acts.push(:send(packet))
  }

  for edit picker in @pickers {
    if picker.wake(now) is some(query) { acts.push(:send(:query(query))) }
  }

  if @responder.next_due() is some(due) and due <= now { @reply(now, edit acts) }
  acts
}

fn Device.reply(edit self, now: Time, edit acts: List<Act>) {
  claim @responder.owed.is_empty() and (old acts).is_prefix_of(acts)
  claim if (old self).may_do(old acts, now) { @may_do(acts, now) }
  claim every record: Record {
    if (old self).can_give(record, now) and (old @responder).owes(record.service) {
      replies_with(acts, record)
    }
  }

  reply = @responder.reply(@answers(now))
  if not reply.records.is_empty() { acts.push(:send(:reply(reply.records))) }
  note_withheld(:other_reply, reply.shared, edit acts)
}

pub fn Device.hear(edit self, sender: Address, packet: Packet, now: Time) -> List<Act> {
  require @is_on
  claim @is_on

  // Every offer responds to its rivals, in whatever kind of packet they come.
  claim all_respond(old @offers, @offers, result, sender, packet, now)

  // A copy lasts only as long as its packet says, counted from the sending.
  claim @is_renewed_only_by(old self, records_in(packet), now)

  claim @puts_off_no_query(old self)

  // All that it sends at once is about the names that it was using.
  claim (old self).only_speaks_of_its_names(result)

  // However many rivals a packet has, a name is defended at most once, and not at all while an
  // announcement of it is on its way.
  claim every service: Service {
    most_defenses(service, result, @offers, now) <= most_defenses(service, [], old @offers, now)
  }

  // A query leaves each answer owed, unless the asker's copy stands in for it. The debt is firm if
  // the one before was left to a relay, or still could be.
  claim if packet is :query(query) {
    every record: Record {
      if (old self).can_give(record, now) and record.service.kind == query.kind {
        is_firm = (old @responder).must_be_firm(sender, record.service)
        @responder.owed.has(Debt { asker: sender, service: record.service, is_firm })
          or (is_listed(query.known, record.service) and not old @responder.answers_all)
      }
    }
  }

  // The reply is due within 120 ms of the first query, and no later packet puts it off.
  claim if (old @responder.owed).is_empty() {
    @responder.owed.is_empty() or @responder.due <= now + 120ms
  } else {
    @responder.due == old @responder.due
  }

  // No packet cancels an answer that's owed, unless it has a record that stands in for it.
  claim every debt in old @responder.owed {
    @responder.owed.has(debt) or has_stand_in(packet, debt.service)
  }

  // With `answers_all`, no packet cancels one at all.
  claim if old @responder.answers_all {
    every debt in old @responder.owed { @responder.owed.has(debt) }
  }

  // Another device never cancels a firm answer for one of this device's services. Any other that it
  // cancels is remembered until the asker's next query of that kind.
  claim sender == @address or @only_leaves_to_relay(old self)
  claim every debt in old @responder.left_to_relay {
    @responder.left_to_relay.has(debt)
      or (packet is :query(query) and sender == debt.asker and query.kind == debt.service.kind)
  }

  var acts = List<Act>()
  match packet {
    :probe(service) => @hear_claim(service, now, edit acts)
    :announcement(service) => @hear_record(sender, Record.fresh(service), now, edit acts)
    :reply(records) => for at, record in records {
      invariant all_respond(old @offers, @offers, acts, sender, :reply(records[..at]), now)
      invariant (old self).only_speaks_of_its_names(acts)

      @hear_record(sender, record, now, edit acts)
    }
    :goodbye(service) => @hear_goodbye(service, now)
    :query(query) => {
      @hear_listed_claims(query, now, edit acts)
      @hear_query(sender, query, now, edit acts)
    }
  }

  acts
}

fn Device.hear_claim(edit self, rival: Service, now: Time, edit acts: List<Act>) {
  claim (old acts).is_prefix_of(acts)
  claim all_respond(old @offers, @offers, acts, rival.id.device, :probe(rival), now)
  claim if @is_on { (old self).only_speaks_of_its_names(acts[(old acts).size..]) }
  claim every service: Service {
    most_defenses(service, acts, @offers, now) <= most_defenses(service, old acts, old @offers, now)
  }

  for edit offer in @offers {
    match offer.hear_claim(rival, now, edit @rng) {
      :no_clash => {}
      :kept => if offer.defend(now) is some(packet) { acts.push(:send(packet)) }
      :lost(loss) => {
        new_name = offer.service.name.text
        acts.push(:rename(Renaming { given_up: loss.given_up, new_name, winner: rival.id.device }))
        if loss.goodbye is some(goodbye) { acts.push(:send(goodbye)) }
      }
    }
  }
}

// A claim that's passed on, in a relay's reply or a picker's query, may be from a device that has
// gone, so nobody yields to one. Speaking up settles the clash if the rival is still there.
fn Device.hear_relayed_claim(edit self, rival: Service, now: Time, edit acts: List<Act>) {
  claim (old acts).is_prefix_of(acts)
  claim @offers.size == (old @offers).size
  claim every slot, before in old @offers {
    keeps_name(before, @offers[slot], acts, before.service.clashes_with(rival), now)
  }

  claim if @is_on { (old self).only_speaks_of_its_names(acts[(old acts).size..]) }
  claim every service: Service {
    most_defenses(service, acts, @offers, now) <= most_defenses(service, old acts, old @offers, now)
  }

  for edit offer in @offers {
    if not offer.service.clashes_with(rival) { continue }
    if offer.defend(now) is some(packet) { acts.push(:send(packet)) }
  }
}

// A picker that knows both rivals gives neither a reason to reply, so this is how they meet.
fn Device.hear_listed_claims(edit self, query: Query, now: Time, edit acts: List<Act>) {
  claim (old acts).is_prefix_of(acts)
  claim @offers.size == (old @offers).size
  claim every slot, before in old @offers {
    keeps_name(before, @offers[slot], acts, has_rival(:query(query), before.service), now)
  }

  claim if @is_on { (old self).only_speaks_of_its_names(acts[(old acts).size..]) }
  claim every service: Service {
    most_defenses(service, acts, @offers, now) <= most_defenses(service, old acts, old @offers, now)
  }

  for _, record in query.known {
    invariant @offers.size == (old @offers).size
    invariant every slot, before in old @offers {
      keeps_name(
        before,
        @offers[slot],
        acts,
        any id, listed in query.known {
          not _rest.has(id) and before.service.clashes_with(listed.service)
        },
        now,
      )
    }

    @hear_relayed_claim(record.service, now, edit acts)
  }
}

fn Device.relays_for(self, service: Service) -> Bool { @is_relay and service.id.device != @address }

fn Device.hear_goodbye(edit self, service: Service, now: Time) {
  for edit picker in @pickers { picker.hear_goodbye(service, now) }
  if @relays_for(service) { @overheard.hear_goodbye(service, now) }
}

fn Device.hear_record(edit self, sender: Address, record: Record, now: Time, edit acts: List<Act>) {
  claim (old acts).is_prefix_of(acts)
  claim all_respond(old @offers, @offers, acts, sender, :reply([record]), now)
  claim if @is_on { (old self).only_speaks_of_its_names(acts[(old acts).size..]) }
  claim @is_renewed_only_by(old self, [record], now)
  claim @puts_off_no_query(old self)
  claim every service: Service {
    most_defenses(service, acts, @offers, now) <= most_defenses(service, old acts, old @offers, now)
  }

  claim every debt in old @responder.owed {
    @responder.owed.has(debt) or stands_in_for(record, debt.service)
  }

  claim if old @responder.answers_all { @responder == old @responder }
  claim sender == @address or @only_leaves_to_relay(old self)
  claim (old @responder.left_to_relay).is_prefix_of(@responder.left_to_relay)

  if sender == record.service.id.device {
    @hear_claim(record.service, now, edit acts)
  } else {
    @hear_relayed_claim(record.service, now, edit acts)
  }

  dropped_count = if record.service.id.device == @address and sender != @address {
    @responder.leave_to_relay(record)
  } else {
    @responder.overhear(record)
  }

  // An answer that couldn't have been sent isn't withheld. Ask before this record renews the copy.
  if dropped_count > 0 and @can_answer_for(record.service, now) {
    note_withheld(:other_reply, List.filled(dropped_count, record.service.id), edit acts)
  }

  if @relays_for(record.service) { @overheard.hear(record, now) }
  for edit picker in @pickers { picker.hear(record, now) }
}

fn Device.hear_query(edit self, asker: Address, query: Query, now: Time, edit acts: List<Act>) {
  answers =
    @answers(now).map(record => record.service).filter(service => service.kind == query.kind)
  if answers.is_empty() { return }

  // The wait keeps devices from all replying at once, and lets one reply serve several askers. A
  // relay's is short enough that the others hear its reply before they would send their own.
  wait_ms = if @is_relay { @rng.between(1, 14) } else { @rng.between(20, 120) }
  withheld = @responder.hear_query(asker, query, answers, now + wait_ms * 1ms)
  note_withheld(:asker_knows, withheld, edit acts)
}

fn note_withheld(reason: Reason, take withheld: List<ServiceId>, edit acts: List<Act>) {
  if not withheld.is_empty() { acts.push(:withhold(reason, withheld)) }
}
