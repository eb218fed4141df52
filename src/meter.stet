// Measures every picker of one run. It only reads the simulation, so it can't change the run.
import ./gauge { Gauge }
import ./scenario { Action }
import ./service { Service, Time }
import ./simulation { Instant, Simulation }

pub type Meter {
  gauges: List<List<Gauge>>,  // for each device, one for each of its pickers
  network_sizes: List<Int>,   // for each device, as of the last join
}

// Call this before the simulation's first instant.
pub fn Meter.new(simulation: Simulation) -> Meter {
  var gauges = List<List<Gauge>>()
  for address, member in simulation.scenario.members {
    var own = member.setup.picker_kinds.map(kind => Gauge(address, kind))
    for edit gauge in own {
      if member.starts_on { gauge.start_fill(0s) }
      gauge.judge(0s, simulation)
    }

    gauges.push(own)
  }

  Meter { gauges, network_sizes: simulation.network.sizes() }
}

// Call this with each instant, just after the simulation has run it. Only the pickers that it may
// have affected are judged again, since judging them all would take far longer than the run.
pub fn Meter.watch(edit self, instant: Instant, simulation: Simulation) {
  for event in instant.events {
    match event {
      :step(action) => @watch_step(action, instant.now, simulation)
      :act(_, :take_name(service)) => @spread_news(service, simulation)
      :act(_, :rename(renaming)) => @spread_news(renaming.given_up, simulation)
      :picker(change) => for edit gauge in @gauges[change.device] {
        if gauge.kind == change.kind { gauge.see(change, instant.now, simulation) }
      }
      :act(_, :send(_) | :withhold(_, _)) | :arrival(_) => {}
    }
  }

  for edit own in @gauges {
    for edit gauge in own {
      if gauge.has_news { gauge.judge(instant.now, simulation) }
    }
  }
}

fn Meter.watch_step(edit self, action: Action, now: Time, simulation: Simulation) {
  match action {
    :plug_in(address) | :unplug(address) | :shut_down(address) => {
      for edit gauge in @gauges[address] {
        if action is :plug_in(_) { gauge.start_fill(now) } else { gauge.lose_power(now) }
      }

      for offer in simulation.device(address).offers { @spread_news(offer.service, simulation) }
    }
    :join(_, _) => {
      sizes = simulation.network.sizes()
      for address, size in sizes {
        if size == @network_sizes[address] or not simulation.device(address).is_on { continue }
        for edit gauge in @gauges[address] { gauge.start_fill(now) }
      }

      @network_sizes = sizes
    }
  }
}

// Tells each picker that could show this service that its name or its power has come or gone.
fn Meter.spread_news(edit self, service: Service, simulation: Simulation) {
  for edit own in @gauges {
    for edit gauge in own {
      if simulation.network.connects(gauge.address, service.id.device)
          and gauge.kind == service.kind {
        gauge.has_news = true
      }
    }
  }
}

// Returns the gauges in the scenario's order.
pub fn Meter.finish(take self, end: Time) -> List<Gauge> {
  var gauges = @gauges.join([])
  for edit gauge in gauges { gauge.catch_up(end) }
  gauges
}
