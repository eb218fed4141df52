// Runs a scenario's devices on the simulated network, jumping from one busy instant to the next.
import random
import ./cache { Entry }
import ./device { Act, Device }
import ./network { Delivery, Network }
import ./scenario { Action, Scenario }
import ./service { Address, Service, Time }

// A change in what a picker shows.
pub data PickerChange { device: Address, kind: Text, before: List<Entry>, after: List<Entry> }

pub type Event = step(Action) | arrival(Delivery) | act(Address, Act) | picker(PickerChange)

pub data Instant { now: Time, events: List<Event> }

type Node {
  device: Device,
  due: Time?,
  shown: List<List<Entry>>,  // for each of its pickers
}

pub type Simulation {
  pub readonly scenario: Scenario,
  nodes: List<Node>,
  pub readonly network: Network,
  steps_done: Size = 0,
}

// The network and each device have their own random numbers, all from this seed.
pub fn Simulation.new(scenario: Scenario, seed: Int, answers_all: Bool = false) -> Simulation {
  var nodes = List<Node>()
  for address, member in scenario.members {
    var device = Device(address, member.setup, random.stream(seed, address + 1), answers_all)
    if member.starts_on { device.plug_in(0s) }
    shown = member.setup.picker_kinds.map(_ => List<Entry>())
    nodes.push(Node { due: device.next_due(0s), device, shown })
  }

  Simulation { scenario, nodes, network: Network(scenario, random.stream(seed, 0)) }
}

pub fn Simulation.device(self, address: Address) -> read Device { @nodes[address].device }

fn Simulation.next_due(self) -> Time? {
  var times = @nodes.filter_map(node => node.due)
  if @network.next_due() is some(due) { times.push(due) }
  if @scenario.steps.get(@steps_done) is some(step) { times.push(step.at) }
  times.min()
}

spec fn shows_nothing_expired(instant: Instant) -> Bool {
  every event in instant.events {
    event is not :picker(change) or every entry in change.after { instant.now < entry.expires }
  }
}

// Runs the next instant: first the scenario's steps, then the packets that arrive, and then the
// devices' timers. Returns none at the scenario's end.
pub fn Simulation.advance(edit self) -> Instant? {
  claim if result is some(instant) { shows_nothing_expired(instant) }
  claim if result is some(instant) { instant.now < @scenario.end }

  now = try @next_due()
  if now >= @scenario.end { return none }

  var instant = Instant { now, events: [] }
  while @scenario.steps.get(@steps_done) is some(step) and step.at == now {
    @steps_done += 1
    @take_step(step.action, edit instant)
  }

  while @network.deliver(now, address => @nodes[address].device.is_on) is some(delivery) {
    instant.events.push(:arrival(delivery))
    for receiver in delivery.heard_by {
      acts = @change_device(receiver, now).hear(delivery.sender, delivery.packet, now)
      @carry_out(receiver, acts, edit instant)
    }
  }

  for address in 0..@nodes.size {
    if @nodes[address].due != now { continue }
    @carry_out(address, @nodes[address].device.wake(now), edit instant)
    @look_at_pickers(address, edit instant)
    @nodes[address].due = @nodes[address].device.next_due(now)
  }

  instant
}

// Call this once `advance` has returned none. No step, packet or timer falls in the end's own
// instant, but an entry's lifetime can run out in it.
pub fn Simulation.finish(edit self) -> Instant {
  claim result.now == @scenario.end and shows_nothing_expired(result)
  claim every event in result.events { event is :picker(_) }

  var instant = Instant { now: @scenario.end, events: [] }
  for address in 0..@nodes.size { @look_at_pickers(address, edit instant) }
  instant
}

fn Simulation.take_step(edit self, action: Action, edit instant: Instant) {
  now = instant.now
  instant.events.push(:step(action))
  match action {
    :plug_in(address) => @change_device(address, now).plug_in(now)
    :unplug(address) => @change_device(address, now).unplug(now)
    :shut_down(address) =>
      @carry_out(address, @change_device(address, now).shut_down(now), edit instant)
    :rescan(address) => @change_device(address, now).rescan(now)
    :join(first, second) => @network.join(first, second)
  }
}

// Gives a device to be changed, and makes it due in this instant, since any change may affect its
// pickers and its timers.
fn Simulation.change_device(edit self, address: Address, now: Time) -> edit Device {
  @nodes[address].due = now
  @nodes[address].device
}

fn Simulation.carry_out(edit self, address: Address, take acts: List<Act>, edit instant: Instant) {
  for act in take acts {
    if act is :send(packet) { @network.send(address, packet, instant.now) }
    instant.events.push(:act(address, act))
  }
}

fn Simulation.look_at_pickers(edit self, address: Address, edit instant: Instant) {
  for index, kind in @scenario.members[address].setup.picker_kinds {
    after = @picker_contents(address, index, instant.now)
    edit before = @nodes[address].shown[index]
    if not shows_the_same(before, after) {
      instant.events.push(:picker(PickerChange { device: address, kind, before, after }))
    }

    before = after
  }
}

// A longer lifetime, or a device's fresh claim to its own name, isn't a change that anyone sees.
pub fn looks_the_same(a: Entry, b: Entry) -> Bool {
  a.service.id == b.service.id and a.service.name.text == b.service.name.text
}

fn shows_the_same(a: [Entry], b: [Entry]) -> Bool {
  if a.size != b.size { return false }
  for at, entry in a {
    if not looks_the_same(entry, b[at]) { return false }
  }

  true
}

// `index` is the picker's position in the device's setup. A device that's off shows nothing.
pub fn Simulation.picker_contents(self, address: Address, index: Size, now: Time) -> List<Entry> {
  claim every entry in result { now < entry.expires and not entry.is_withdrawn }

  device = @nodes[address].device
  if device.is_on { device.pickers[index].contents(now) } else { [] }
}

// Pairs of services on one network that use the same name, since the loser hasn't heard the winner.
pub fn Simulation.open_clashes(self) -> List<(Service, Service)> {
  services = @nodes.flat_map(node => node.device.services_in_use())
  var clashes = List<(Service, Service)>()
  for at, first in services {
    for second in services[at + 1..] {
      if first.clashes_with(second) and @network.connects(first.id.device, second.id.device) {
        clashes.push((first, second))
      }
    }
  }

  clashes
}
