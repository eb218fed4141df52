// The rules that one device follows. It takes packets and the time, and returns what it does. It
// knows nothing of the network, or of other devices apart from what their packets say.
part device_hearing, device_terms

import random { Rng }
import ./cache { Cache }
import ./offer { Offer }
import ./packet { Packet, Query, Record, transit }
import ./picker { Picker }
import ./responder { Debt, Responder, has_enough_left, is_listed, stands_in_for }
import ./service { Address, Service, ServiceId, Time }

// A restart gives each claim a new rank. Until this long after the power went, a rival's packet may
// be from one that has since given way to the old rank, so yielding to it could make both lose.
const restart_time = 2 * transit

pub data ServiceSetup { kind: Text, name: Text, lifetime: Duration }

pub data Setup {
  services: List<ServiceSetup> = [],
  picker_kinds: List<Text> = [],
  is_relay: Bool = false,  // whether it also answers for other devices, from what it has overheard
}

pub table Reason | explanation: Str {
  asker_knows    | "the asker's copy had enough lifetime left"
  other_reply    | "another reply had enough lifetime left"
}

pub data Renaming { given_up: Service, new_name: Text, winner: Address }

pub type Act =
  | send(Packet)
  | take_name(Service)
  | rename(Renaming)
  | withhold(Reason, List<ServiceId>)  // a service is here once for each answer

// How many of the answers that a device withheld count as saved. What a relay holds back for
// another device doesn't, or each relay would count the same answer again.
pub fn count_saved(address: Address, withheld: [ServiceId]) -> Int {
  withheld.count(id => id.device == address)
}

pub type Device {
  address: Address,
  picker_kinds: List<Text>,
  is_relay: Bool,
  rng: Rng,
  pub readonly is_on: Bool = false,
  earliest_start: Time = 0s,         // for its offers, after a loss of power
  pub readonly offers: List<Offer>,  // whose names and owed goodbyes outlast a loss of power
  pub readonly pickers: List<Picker> = [],
  responder: Responder,
  overheard: Cache = Cache(),  // other devices' services, which only a relay keeps
}
  // So a relay can't answer for one of its own names from a copy, before or after it's in use.
  claim every offer in @offers { offer.service.id.device == @address }
  claim every _, entry in @overheard.entries { entry.service.id.device != @address }

// The device starts with its power off.
pub fn Device.new(address: Address, setup: Setup, rng: Rng, answers_all: Bool = false) -> Device {
  var offers = List<Offer>()
  for slot, wanted in setup.services {
    offers.push(
      Offer(ServiceId { device: address, slot }, wanted.kind, wanted.name, wanted.lifetime)
    )
  }

  Device {
    address,
    picker_kinds: setup.picker_kinds,
    is_relay: setup.is_relay,
    rng,
    offers,
    responder: Responder(answers_all),
  }
}

pub fn Device.plug_in(edit self, now: Time) {
  require not @is_on
  claim every offer in @offers {
    offer.sent == 0 and offer.starts == max(now, old @earliest_start)
  }

  claim @offers.size == (old @offers).size
  claim every slot, before in old @offers { @offers[slot].goodbye_owed == before.goodbye_owed }

  @is_on = true
  for edit offer in @offers { offer.start(max(now, @earliest_start), edit @rng) }
  for kind in @picker_kinds { @pickers.push(Picker.open(kind, now, edit @rng)) }
}

// The power goes, with no time to tell anyone.
pub fn Device.unplug(edit self, now: Time) {
  claim not @is_on and @pickers.is_empty() and @overheard.entries.is_empty()
  claim @responder.owed.is_empty() and @responder.left_to_relay.is_empty()
  claim @responder.answers_all == old @responder.answers_all
  claim @earliest_start == now + 10ms
  claim @offers == old @offers

  @is_on = false
  @earliest_start = now + restart_time
  @pickers.clear()
  @responder = Responder(@responder.answers_all)
  @overheard = Cache()
}

// An orderly stop, which withdraws the device's services first.
pub fn Device.shut_down(edit self, now: Time) -> List<Act> {
  require @is_on
  claim @earliest_start == now + 10ms

  // It says each goodbye that it owes, in order, and nothing else. None is left to be said again.
  claim result == owed_goodbyes(old @offers)
  claim every offer in @offers { offer.goodbye_owed is none }

  var goodbyes = List<Act>()
  for edit offer in @offers {
    if offer.withdraw() is some(goodbye) { goodbyes.push(:send(goodbye)) }
  }

  @unplug(now)
  goodbyes
}

// The viewer has pressed "Search again".
pub fn Device.rescan(edit self, now: Time) {
  require @is_on
  claim identical(self, Device { ..old self, pickers: @pickers })
  claim @pickers.size == (old @pickers).size
  claim every at, before in old @pickers { @pickers[at].is_emptied(before, now) }
  claim every picker in @pickers { picker.asks_at_once(now) }
  claim @puts_off_no_query(old self)

  for edit picker in @pickers { picker.rescan(now) }
}

pub fn Device.services_in_use(self) -> List<Service> {
  if not @is_on { return [] }
  @offers.filter_map(offer => if offer.is_in_use() { offer.service } else { none })
}

// What the device could tell an asker now. A relay's copy is only an answer while it has enough
// lifetime left. After that the service's own device has to speak, which renews every copy.
fn Device.answers(self, now: Time) -> List<Record> {
  claim every record: Record { result.has(record) == @can_give(record, now) }

  own = @services_in_use().map(service => Record.fresh(service))
  own + @overheard.records(now).filter(record => has_enough_left(record))
}

// Whether `answers` has this service. A relay asks for each record that it hears, so this doesn't
// build the whole list.
fn Device.can_answer_for(self, service: Service, now: Time) -> Bool {
  claim result == any left: Duration { @can_give(Record { service, left }, now) }

  (@is_on and @offers.any(offer => offer.is_in_use() and offer.service == service))
    or (@overheard.time_left(service, now) is some(left)
      and has_enough_left(Record { service, left }))
}

// When the device next needs `wake`, unless it hears something first.
pub fn Device.next_due(self, now: Time) -> Time? {
  claim if @is_on and not @responder.owed.is_empty() {
    result is some(due) and due <= @responder.due
  }

  claim every picker in @pickers {
    every _, entry in picker.cache.entries {
      if @is_on and entry.is_live(now) { result is some(due) and due <= entry.expires }
    }
  }

  claim every picker in @pickers {
    if @is_on { result is some(due) and due <= picker.deadline() }
  }

  if not @is_on { return none }
  var times = @offers.filter_map(offer => offer.next_due())
  for picker in @pickers { times.push(picker.next_due(now)) }
  if @responder.next_due() is some(due) { times.push(due) }
  times.min()
}

// Does whatever is due.
pub fn Device.wake(edit self, now: Time) -> List<Act> {
  // Once the reply is due, every answer that's owed and can still be given is sent. Until then,
  // nothing that's owed is forgotten.
  claim if @is_on and old @responder.due <= now {
    @responder.owed.is_empty() and every record: Record {
      if (old self).can_give(record, now) and (old @responder).owes(record.service) {
        replies_with(result, record)
      }
    }
  } else {
    @responder == old @responder
  }

  claim @responder.left_to_relay == old @responder.left_to_relay

  // Each picker's query is sent, or else isn't due yet and is no further off.
  claim every at, before in old @pickers {
    not @is_on
      or asks_for(result, before.kind)
      or (now < before.deadline() and @pickers[at].deadline() == before.deadline())
  }

  // It neither passes on nor keeps a copy for longer than it was told.
  claim @may_do(result, now)
  claim @is_renewed_only_by(old self, [], now)

  claim @is_on == old @is_on
  claim @offers.size == (old @offers).size
  claim every slot, before in old @offers {
    counts_what_is_sent(before, @offers[slot], result, now)
  }

  var acts = List<Act>()
  if not @is_on { return acts }

  for edit offer in @offers {
    was_in_use = offer.is_in_use()
    packet = offer.wake(now) else continue
    if offer.is_in_use() and not was_in_use { acts.push(:take_name(offer.service)) }
    acts.push(:send(packet))
  }

  for edit picker in @pickers {
    if picker.wake(now) is some(query) { acts.push(:send(:query(query))) }
  }

  if @responder.next_due() is some(due) and due <= now { @reply(now, edit acts) }
  acts
}

fn Device.reply(edit self, now: Time, edit acts: List<Act>) {
  claim @responder.owed.is_empty() and (old acts).is_prefix_of(acts)
  claim if (old self).may_do(old acts, now) { @may_do(acts, now) }
  claim every record: Record {
    if (old self).can_give(record, now) and (old @responder).owes(record.service) {
      replies_with(acts, record)
    }
  }

  reply = @responder.reply(@answers(now))
  if not reply.records.is_empty() { acts.push(:send(:reply(reply.records))) }
  note_withheld(:other_reply, reply.shared, edit acts)
}

fn note_withheld(reason: Reason, take withheld: List<ServiceId>, edit acts: List<Act>) {
  if not withheld.is_empty() { acts.push(:withhold(reason, withheld)) }
}
