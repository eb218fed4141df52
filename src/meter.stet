// Measures every picker of one run. It only reads the simulation, so it can't change the run.
import ./gauge { Gauge }
import ./scenario { Action }
import ./service { Service, Time }
import ./simulation { Instant, Simulation }

pub type Meter {
  gauges: List<List<Gauge>>,  // for each device, one for each of its pickers
  network_sizes: List<Int>,   // for each device, as of the last join
}

// Call this before the simulation's first instant.
pub fn Meter.new(simulation: Simulation) -> Meter {
  var gauges = List<List<Gauge>>()
  for address, member in simulation.scenario.members {
    var own = member.setup.picker_kinds.map(kind => Gauge(address, kind))
    if member.starts_on {
      for edit gauge in own { gauge.start_fill(0s, simulation) }
    }

    gauges.push(own)
  }

  Meter { gauges, network_sizes: simulation.network.sizes() }
}

// Call this with each instant, just after the simulation has run it. Only the services that it
// touched are judged again, since judging them all would take far longer than the run.
pub fn Meter.watch(edit self, instant: Instant, simulation: Simulation) {
  for event in instant.events {
    match event {
      :step(action) => @watch_step(action, instant.now, simulation)
      :act(_, :take_name(service)) => @judge(service, instant.now, simulation)
      :act(_, :rename(renaming)) => @judge(renaming.given_up, instant.now, simulation)
      :picker(change) => for edit gauge in @gauges[change.device] {
        if gauge.kind == change.kind { gauge.see(change, instant.now, simulation) }
      }
      :act(_, :send(_) | :withhold(_, _)) | :arrival(_) => {}
    }
  }
}

fn Meter.watch_step(edit self, action: Action, now: Time, simulation: Simulation) {
  match action {
    :plug_in(address) | :unplug(address) | :shut_down(address) => {
      for edit gauge in @gauges[address] {
        if action is :plug_in(_) {
          gauge.start_fill(now, simulation)
        } else {
          gauge.lose_power(now)
        }
      }

      for offer in simulation.device(address).offers { @judge(offer.service, now, simulation) }
    }
    :rescan(address) => for edit gauge in @gauges[address] { gauge.start_fill(now, simulation) }
    :join(_, _) => {
      sizes = simulation.network.sizes()
      for address, size in sizes {
        if size == @network_sizes[address] or not simulation.device(address).is_on { continue }
        for edit gauge in @gauges[address] { gauge.start_fill(now, simulation) }
      }

      @network_sizes = sizes
    }
  }
}

// The service's name or its power has come or gone.
fn Meter.judge(edit self, service: Service, now: Time, simulation: Simulation) {
  for address, edit own in @gauges {
    if own.is_empty() or not simulation.network.connects(address, service.id.device) { continue }
    for edit gauge in own {
      if gauge.kind == service.kind { gauge.judge(service.id, now, simulation) }
    }
  }
}

// Returns the gauges in the scenario's order.
pub fn Meter.finish(take self, end: Time) -> List<Gauge> {
  var gauges = @gauges.join([])
  for edit gauge in gauges { gauge.catch_up(end) }
  gauges
}
