import random
import ./samples { asking_for, cast }

const television = Setup { services: [ServiceSetup { kind: "cast", name: "TV", lifetime: 100s }] }

fn plugged_in(setup: Setup, now: Time = 10s, answers_all: Bool = false) -> Device {
  var device = Device(1, setup, random.new(1), answers_all)
  device.plug_in(now)
  device
}

fn Device.run(edit self, from: Time, until: Time) -> List<Act> {
  var acts = List<Act>(), now = from
  while @next_due(now) is some(due) and due < until {
    now = due
    acts.append(@wake(now))
  }

  acts
}

fn established(setup: Setup, answers_all: Bool = false) -> Device {
  var device = plugged_in(setup, answers_all: answers_all)
  _ = device.run(10s, 15s)
  device
}

test "a device answers only for its own kind, and only once its probing is over" {
  var device = plugged_in(television)
  service = device.offers[0].service
  expect device.hear(0, :query(asking_for("cast")), 10s).is_empty()
  expect device.run(10s, 15s) == [
    :send(:probe(service)),
    :send(:probe(service)),
    :send(:probe(service)),
    :take_name(service),
    :send(:announcement(service)),
    :send(:announcement(service)),
  ]

  expect device.hear(0, :query(asking_for("audio")), 15s).is_empty()
    and device.next_due(15s) is none
  expect device.hear(0, :query(asking_for("cast")), 20s).is_empty()
  expect device.run(20s, 20121ms) == [:send(:reply([Record.fresh(service)]))]
}

test "each withheld answer is reported with its reason" {
  var device = established(television)
  record = Record.fresh(device.offers[0].service)
  id = record.service.id
  expect device.hear(0, :query(asking_for("cast", [record])), 20s)
    == [:withhold(:asker_knows, [id])]
  expect device.next_due(20s) is none

  for _ in 0..3 { _ = device.hear(0, :query(asking_for("cast")), 30s) }
  expect device.run(30s, 31s) == [:send(:reply([record])), :withhold(:other_reply, [id, id])]
}

test "a name is defended against a later claim in any kind of packet" {
  var device = established(television)
  rival = cast(0, since: 19s)
  packet = each(Packet.probe(rival), :announcement(rival), :reply([Record.fresh(rival)]))
  expect device.hear(0, packet, 20s) == [:send(:announcement(device.offers[0].service))]
}

test "one announcement answers every rival that's heard by the time that it arrives" {
  var device = established(television)
  defense = Act.send(:announcement(device.offers[0].service))
  rivals = [cast(2, since: 18s), cast(3, since: 19s)]
  expect device.hear(0, :reply(rivals.map(rival => Record.fresh(rival))), 20s) == [defense]
  expect device.hear(2, :announcement(rivals[0]), 20005ms).is_empty()
  expect device.hear(3, :announcement(rivals[1]), 20006ms) == [defense]
}

test "a loser says goodbye, drops the answer that it owed, and keeps its new name when unplugged" {
  var device = established(television)
  given_up = device.offers[0].service
  _ = device.hear(0, :query(asking_for("cast")), 20s)
  expect device.hear(0, :announcement(cast(0)), 20s)
    == [:rename(Renaming { given_up, new_name: "TV (2)", winner: 0 }), :send(:goodbye(given_up))]
  expect device.run(20s, 20700ms).all(act => act is :send(:probe(_)))

  device.unplug(21s)
  device.plug_in(30s)
  _ = device.run(30s, 35s)
  expect device.services_in_use().map(service => service.name.text) == ["TV (2)"]
}

test "a device gives up no name until 10 ms after it lost power" {
  var device = established(television)
  device.unplug(20s)
  device.plug_in(20003ms)
  expect device.hear(0, :announcement(cast(0)), 20009ms).is_empty()
  expect device.hear(0, :announcement(cast(0)), 20010ms) is [:rename(_)]
}

test "an answer for a name that has been lost isn't counted as saved" {
  var device = established(television)
  given_up = device.offers[0].service
  _ = device.hear(0, :query(asking_for("cast")), 20s)
  _ = device.hear(0, :announcement(cast(0)), 20s)
  expect device.hear(1, :announcement(given_up), 20s).is_empty()
}

test "shutting down withdraws a name that's in use, but not one that never was" {
  var device = established(television), newcomer = plugged_in(television)
  expect device.shut_down(15s) == [:send(:goodbye(device.offers[0].service))]
  expect newcomer.shut_down(15s).is_empty()
  expect device.next_due(20s) is none and newcomer.wake(20s).is_empty()
}

test "a picker forgets what it showed when the power goes" {
  var device = plugged_in(Setup { picker_kinds: ["cast"] })
  _ = device.hear(0, :announcement(cast(0)), 10s)
  expect device.pickers[0].contents(11s).size == 1

  device.unplug(11s)
  device.plug_in(12s)
  expect device.pickers[0].contents(12s).is_empty()
}

test "a rescan empties every picker, and leaves the names, the debts and a relay's copies" {
  var device = established(Setup { ..television, picker_kinds: ["cast", "audio"], is_relay: true })
  own = device.offers[0].service
  radio = Service { ..cast(0, "Radio"), kind: "audio" }
  _ = device.hear(0, :reply([Record.fresh(radio)]), 15s)
  _ = device.hear(1, :announcement(own), 15s)
  for kind in ["cast", "audio"] { _ = device.hear(2, :query(asking_for(kind)), 15s) }
  expect device.pickers.all(picker => picker.contents(15s).size == 1)

  device.rescan(15s)
  expect device.pickers.all(picker => picker.contents(15s).is_empty())
  expect device.wake(15s) == [:send(:query(asking_for("cast"))), :send(:query(asking_for("audio")))]
  [:send(:reply(records))] = device.run(15s, 16s) else panic("it still owes a reply")
  expect records.map(record => record.service) == [own, radio]
}

test "a relay answers with the lifetime that's left, while that's enough" {
  var relay = plugged_in(Setup { is_relay: true })
  _ = relay.hear(0, :announcement(cast(0)), 10005ms)
  _ = relay.hear(2, :query(asking_for("cast")), 30s)
  due = relay.next_due(30s) else panic("it owes an answer")
  expect due < 30015ms
  expect relay.wake(due) == [:send(:reply([Record { service: cast(0), left: 110s - due }]))]

  expect relay.hear(2, :query(asking_for("cast")), 60s).is_empty() and relay.next_due(60s) is none
}

test "a relay doesn't answer for a service that has said goodbye" {
  var relay = plugged_in(Setup { is_relay: true })
  _ = relay.hear(0, :announcement(cast(0)), 10s)
  _ = relay.hear(2, :query(asking_for("cast")), 11s)
  _ = relay.hear(0, :goodbye(cast(0)), 11s)
  expect relay.run(11s, 12s).is_empty()
}

test "a relay's answer lapses, and isn't withheld, if its copy grew too old while it waited" {
  var relay = plugged_in(Setup { is_relay: true })
  _ = relay.hear(0, :announcement(cast(0)), 10005ms)
  _ = relay.hear(2, :query(asking_for("cast")), 59995ms)
  expect relay.next_due(59995ms) is not none

  var sooner = copy relay
  expect sooner.hear(0, :announcement(cast(0)), 59995ms) == [:withhold(:other_reply, [cast(0).id])]
  expect relay.hear(0, :announcement(cast(0)), 59996ms).is_empty()
  expect relay.next_due(59996ms) is none
}

test "a relay's reply saves an answer only if it has enough lifetime left" {
  var device = established(television)
  service = device.offers[0].service
  _ = device.hear(0, :query(asking_for("cast")), 20s)
  expect device.hear(2, :reply([Record { service, left: 49s }]), 20010ms).is_empty()
  expect device.hear(2, :reply([Record { service, left: 51s }]), 20010ms)
    == [:withhold(:other_reply, [service.id])]
  expect device.next_due(20010ms) is none
}

test "a relayed claim makes a device speak up, but not yield" {
  var device = established(television)
  service = device.offers[0].service
  expect device.hear(2, :reply([Record.fresh(cast(0))]), 20s) == [:send(:announcement(service))]
  expect device.services_in_use() == [service]
}

test "rivals in a query draw one announcement and take no name, however old the copies are" {
  var device = established(television)
  service = device.offers[0].service
  left = each(1ms, 100s)
  rivals = [cast(0), cast(2, since: 19s)].map(rival => Record { service: rival, left })
  expect device.hear(0, :query(asking_for("cast", rivals)), 20s) == [:send(:announcement(service))]
  expect device.hear(3, :query(asking_for("cast", rivals)), 20005ms).is_empty()
  expect device.services_in_use() == [service]

  // The queries are still answered.
  expect device.run(20005ms, 21s).has(:send(:reply([Record.fresh(service)])))
}

test "a listed rival draws nothing from a device that's still probing" {
  var device = plugged_in(television)
  expect device.hear(2, :query(asking_for("cast", [Record.fresh(cast(0))])), 10s).is_empty()
  expect device.offers[0].service.name.text == "TV"
}

// A picker that's plugged in again can ask twice before the reply is due.
test "one reply from a relay doesn't stand in for two queries from one device" {
  var device = established(television)
  record = Record.fresh(device.offers[0].service)
  for _ in 0..2 { _ = device.hear(0, :query(asking_for("cast")), 20s) }
  expect device.hear(2, :reply([record]), 20010ms) == [:withhold(:other_reply, [record.service.id])]
  expect device.run(20010ms, 21s) == [:send(:reply([record]))]
}

// The asker asks, a relay answers at once, and this says whether the device replies all the same.
fn Device.replies_despite_relay(edit self, now: Time, asker: Address = 0) -> Bool {
  record = Record.fresh(@offers[0].service)
  _ = @hear(asker, :query(asking_for("cast")), now)
  _ = @hear(2, :reply([record]), now)
  @run(now, now + 121ms).has(:send(:reply([record])))
}

test "a device leaves every other answer to a relay, and keeps each asker apart" {
  var device = established(Setup { ..television, is_relay: each(false, true) })
  expect not device.replies_despite_relay(20s)
  expect not device.replies_despite_relay(21s, asker: 3)
  expect device.replies_despite_relay(22s)
  expect not device.replies_despite_relay(23s)
  expect device.replies_despite_relay(24s, asker: 3)
}

test "the asker's next query of that kind wipes the slate, even if it needs nothing" {
  radio = ServiceSetup { kind: "audio", name: "Radio", lifetime: 100s }
  var device = established(Setup { services: television.services + [radio] })
  expect not device.replies_despite_relay(20s)

  offer = device.offers[each(0, 1)]
  _ = device.hear(0, :query(asking_for(offer.service.kind, [Record.fresh(offer.service)])), 21s)
  expect device.replies_despite_relay(22s) == (offer.service.kind == "audio")
}

test "what was left to a relay is forgotten with the name or the power" {
  var device = established(television)
  expect not device.replies_despite_relay(20s)
  if each(true, false) {
    _ = device.hear(3, :announcement(cast(3)), 21s)
  } else {
    device.unplug(21s)
    device.plug_in(21s)
  }

  _ = device.run(21s, 25s)
  expect not device.replies_despite_relay(25s)
  expect device.replies_despite_relay(26s)
}

test "a device's own announcement or reply stands in for a firm answer" {
  var device = established(television)
  service = device.offers[0].service
  expect not device.replies_despite_relay(20s)
  _ = device.hear(0, :query(asking_for("cast")), 21s)
  packet = each(Packet.announcement(service), :reply([Record.fresh(service)]))
  expect device.hear(1, packet, 21s) == [:withhold(:other_reply, [service.id])]
  expect not device.replies_despite_relay(22s)
}

test "a relay leaves another device's service to other relays every time" {
  var relay = plugged_in(Setup { is_relay: true })
  _ = relay.hear(0, :announcement(cast(0)), 10s)
  for now in [11s, 12s, 13s] {
    for _ in 0..2 { _ = relay.hear(3, :query(asking_for("cast")), now) }
    _ = relay.hear(2, :reply([Record.fresh(cast(0))]), now)
    expect relay.next_due(now) is none
  }
}

test "a device that answers all heeds no copy and no packet, even after a loss of power" {
  var device = established(television, answers_all: true)
  device.unplug(15s)
  device.plug_in(15s)
  _ = device.run(15s, 20s)

  record = Record.fresh(device.offers[0].service)
  for asker in [0, 3] {
    expect device.hear(asker, :query(asking_for("cast", [record])), 20s).is_empty()
  }

  expect device.hear(2, :reply([record]), 20s).is_empty()
  expect device.hear(1, :reply([record]), 20s).is_empty()
  expect device.hear(1, :announcement(record.service), 20s).is_empty()

  // One reply still serves both askers.
  expect device.run(20s, 21s)
    == [:send(:reply([record])), :withhold(:other_reply, [record.service.id])]
}

test "a relay that answers all sends its copy only if that has enough left when the reply is due" {
  var relay = plugged_in(Setup { is_relay: true }, answers_all: true)
  _ = relay.hear(0, :announcement(cast(0)), 10005ms)
  _ = relay.hear(2, :query(asking_for("cast", [Record.fresh(cast(0))])), 59995ms)

  var renewed = copy relay
  expect renewed.hear(0, :announcement(cast(0)), 59996ms).is_empty()
  expect renewed.run(59996ms, 61s) is [:send(:reply([_]))]
  expect relay.run(59995ms, 61s).is_empty()
}
