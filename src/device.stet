// The rules that one device follows. It takes packets and the time, and returns what it does. It
// knows nothing of the network, or of other devices apart from what their packets say.
import random { Rng }
import ./offer { Offer }
import ./packet { Packet, Query, Record }
import ./picker { Picker }
import ./responder { Responder }
import ./service { Address, Service, ServiceId, Time }

pub data ServiceSetup { kind: Text, name: Text, lifetime: Duration }

pub data Setup { services: List<ServiceSetup> = [], picker_kinds: List<Text> = [] }

pub table Reason | explanation: Str {
  asker_knows    | "the asker's copy had enough lifetime left"
  other_reply    | "another reply had enough lifetime left"
}

pub data Renaming { given_up: Service, new_name: Text, winner: Address }

pub type Act =
  | send(Packet)
  | take_name(Service)
  | rename(Renaming)
  | withhold(Reason, Int)  // with the number of answers

pub type Device {
  address: Address,
  picker_kinds: List<Text>,
  rng: Rng,
  pub readonly is_on: Bool = false,
  pub readonly offers: List<Offer>,  // names are the one thing that outlasts a loss of power
  pub readonly pickers: List<Picker> = [],
  responder: Responder = Responder(),
}

// The device starts with its power off.
pub fn Device.new(address: Address, setup: Setup, rng: Rng) -> Device {
  var offers = List<Offer>()
  for slot, wanted in setup.services {
    offers.push(
      Offer(ServiceId { device: address, slot }, wanted.kind, wanted.name, wanted.lifetime)
    )
  }

  Device { address, picker_kinds: setup.picker_kinds, rng, offers }
}

pub fn Device.plug_in(edit self, now: Time) {
  require not @is_on

  @is_on = true
  for edit offer in @offers { offer.start(now, edit @rng) }
  for kind in @picker_kinds { @pickers.push(Picker.open(kind, now, edit @rng)) }
}

// The power goes, with no time to tell anyone.
pub fn Device.unplug(edit self) {
  @is_on = false
  @pickers.clear()
  @responder = Responder()
}

// An orderly stop, which withdraws the device's services first.
pub fn Device.shut_down(edit self) -> List<Act> {
  goodbyes = @services_in_use().map(service => Act.send(:goodbye(service)))
  @unplug()
  goodbyes
}

pub fn Device.services_in_use(self) -> List<Service> {
  if not @is_on { return [] }
  @offers.filter_map(offer => if offer.is_in_use() { offer.service } else { none })
}

// What the device could tell an asker now.
fn Device.answers(self) -> List<Record> { @services_in_use().map(service => Record.fresh(service)) }

// When the device next needs `wake`, unless it hears something first.
pub fn Device.next_due(self, now: Time) -> Time? {
  if not @is_on { return none }
  var times = @offers.filter_map(offer => offer.next_due())
  for picker in @pickers { times.push(picker.next_due(now)) }
  if @responder.next_due() is some(due) { times.push(due) }
  times.min()
}

// Does whatever is due.
pub fn Device.wake(edit self, now: Time) -> List<Act> {
  var acts = List<Act>()
  if not @is_on { return acts }

  for edit offer in @offers {
    was_in_use = offer.is_in_use()
    packet = offer.wake(now) else continue
    if offer.is_in_use() and not was_in_use { acts.push(:take_name(offer.service)) }
    acts.push(:send(packet))
  }

  for edit picker in @pickers {
    if picker.wake(now) is some(query) { acts.push(:send(:query(query))) }
  }

  if @responder.next_due() is some(due) and due <= now {
    reply = @responder.reply(@answers())
    if not reply.records.is_empty() { acts.push(:send(:reply(reply.records))) }
    note_withheld(:other_reply, reply.shared_count, edit acts)
  }

  acts
}

pub fn Device.hear(edit self, packet: Packet, now: Time) -> List<Act> {
  require @is_on

  var acts = List<Act>()
  match packet {
    :probe(service) => @hear_claim(service, now, edit acts)
    :announcement(service) => @hear_record(Record.fresh(service), now, edit acts)
    :reply(records) => for record in records { @hear_record(record, now, edit acts) }
    :goodbye(service) => for edit picker in @pickers { picker.hear_goodbye(service, now) }
    :query(query) => @hear_query(query, now, edit acts)
  }

  acts
}

fn Device.hear_claim(edit self, rival: Service, now: Time, edit acts: List<Act>) {
  for edit offer in @offers {
    match offer.hear_claim(rival, now, edit @rng) {
      :no_clash => {}
      // A defense is never withheld. A winner that's still probing is about to be heard anyway.
      :won => if offer.is_in_use() { acts.push(:send(:announcement(offer.service))) }
      :lost(loss) => {
        new_name = offer.service.name.text
        acts.push(:rename(Renaming { given_up: loss.given_up, new_name, winner: rival.id.device }))
        if loss.was_in_use { acts.push(:send(:goodbye(loss.given_up))) }
      }
    }
  }
}

fn Device.hear_record(edit self, record: Record, now: Time, edit acts: List<Act>) {
  @hear_claim(record.service, now, edit acts)
  for edit picker in @pickers { picker.hear(record, now) }
  note_withheld(:other_reply, @responder.overhear(record), edit acts)
}

fn Device.hear_query(edit self, query: Query, now: Time, edit acts: List<Act>) {
  answers = @services_in_use().filter(service => service.kind == query.kind)
  if answers.is_empty() { return }

  // The wait keeps devices from all replying at once, and lets one reply serve several askers.
  due = now + @rng.between(20, 120) * 1ms
  note_withheld(:asker_knows, @responder.hear_query(answers, query.known, due), edit acts)
}

fn note_withheld(reason: Reason, count: Int, edit acts: List<Act>) {
  if count > 0 { acts.push(:withhold(reason, count)) }
}
