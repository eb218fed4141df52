// Scenarios for the audit and for studies: random homes, and the ones in which the audit has found
// something. They keep to plain ASCII names, since the auditor and the reader only fold ASCII case.
import random { Rng }
import time
import ./parser { parse }
import ./service { Address, Time }
import ./simulation { Simulation }

// ## Random homes

fn pick(edit rng: Rng, choices: [Str]) -> Text { choices[rng.below(choices.size)] }

// `trouble_ms` is how long the losses, unpluggings and joins go on. The rest of the run is a little
// more than the time that NOTES.md allows for recovery.
pub table Pace | lifetimes: [Str; 3]  | trouble_ms: Int | end: Str {
  quick        | ["5s", "12s", "30s"] | 40_000          | "150s"
  mixed        | ["12s", "2m", "5m"]  | 200_000         | "9m"
  slow         | ["3m", "20m", "75m"] | 1_200_000       | "97m"
}

// Few names, so that they clash.
pub fn random_home(pace: Pace, seed: Int) -> Text {
  var rng = random.new(seed), text = "end {pace.end}\n"
  device_count = rng.between(3, 6)
  for device in 0..device_count {
    is_late = rng.chance(0.2)
    text.add("device d{device} on n{device % 3} {if is_late { "unplugged" } else { "" }}\n")
    for _ in 0..rng.below(3) {
      kind = pick(edit rng, ["cast", "cast", "audio"])
      name = pick(edit rng, ["TV", "tv", "TV (2)"])
      text.add("offers {kind} '{name}' for {pick(edit rng, pace.lifetimes)}\n")
    }

    for line in ["browses cast\n", "browses audio\n", "relays\n"] {
      if rng.chance(0.4) { text.add(line) }
    }

    text.add(power_steps(device, is_late, pace, edit rng))
  }

  // About a third of the homes end with networks that are still apart.
  for pair in ["n0 n1", "n1 n2", "n2 n0"] {
    if rng.chance(0.4) { continue }
    text.add("at {if rng.chance(0.4) { 0 } else { rng.below(pace.trouble_ms) }}ms join {pair}\n")
  }

  text.add("lose {pick(edit rng, ["0", "20", "60"])}% between 0s and {pace.trouble_ms}ms\n")
  text.add("lose 100% from d0 to d1 between 0s and {rng.between(1, pace.trouble_ms)}ms\n")
  text
}

fn power_steps(device: Int, is_late: Bool, pace: Pace, edit rng: Rng) -> Text {
  longest_gap_ms = pace.trouble_ms / 5
  var text = "", at = 0
  if is_late {
    at = rng.below(longest_gap_ms)
    text.add("at {at}ms plug d{device}\n")

    // One device misses its probes, which makes a clash that the pickers' copies then hide.
    deaf = rng.below(device + 1)
    text.add("lose 100% from d{device} to d{deaf} between {at}ms and {at + 3000}ms\n")
  }

  for _ in 0..rng.below(3) {
    at += rng.below(longest_gap_ms)
    text.add("at {at}ms {pick(edit rng, ["unplug", "shutdown"])} d{device}\n")
    if rng.chance(0.2) { break }
    at += if rng.chance(0.3) { rng.below(5) } else { rng.below(longest_gap_ms) }
    text.add("at {at}ms plug d{device}\n")
  }

  text
}

// Televisions that all want one name. Some are deaf while they probe, and some can't hear others
// for longer, so their claims cross when a picker opens, above all if a relay answers it.
pub fn random_rivals(seed: Int) -> Text {
  var rng = random.new(seed), text = "end 3m\n"
  count = rng.between(2, 6)
  for device in 0..count {
    text.add("device d{device} on n\n")
    text.add("offers cast TV for 20s\n".repeat(if rng.chance(0.2) { 2 } else { 1 }))
    if rng.chance(0.8) { text.add("lose 100% to d{device} between 0s and 3s\n") }
  }

  for _ in 0..rng.below(count * count) {
    text.add("lose 100% from d{rng.below(count)} to d{rng.below(count)} between 0s and 5s\n")
  }

  if rng.chance(0.7) { text.add("device hub on n\nrelays\n") }
  text + "device phone on n unplugged\nbrowses cast\nat 4s plug phone\n"
}

// Some of these devices go off and on again, within a few packets' time of `around`.
pub fn random_restart(devices: [Address], around: Time, edit rng: Rng) -> Text {
  var text = ""
  for device in Set.of(devices) {
    if rng.chance(0.3) { continue }
    off_ms = max(around.ms() + rng.between(-6, 6), 0)
    on_ms = off_ms + if rng.chance(0.5) { 0 } else { rng.below(12) }
    text.add("at {off_ms}ms {pick(edit rng, ["unplug", "shutdown"])} d{device}\n")
    text.add("at {on_ms}ms plug d{device}\n")
  }

  text
}

// Several askers that keep needing answers, since they miss most of what the relays say. Some
// restart so fast that two of their queries are waiting at once, of which a relay hears only one.
pub fn random_unheard_relays(seed: Int) -> Text {
  var rng = random.new(seed), text = "end 2m\n"
  host_count = rng.between(2, 4)
  for host in 0..host_count {
    text.add("device d{host} on n\n")
    if host == 0 or rng.chance(0.3) { text.add("relays\n") }
    for _ in 0..rng.below(3) {
      kind = pick(edit rng, ["cast", "cast", "audio"])
      text.add("offers {kind} {pick(edit rng, ["TV", "Den"])} for 30s\n")
    }

    text.add(power_steps(host, false, :quick, edit rng))
  }

  for phone in 0..rng.between(1, 3) {
    text.add("device p{phone} on n\nbrowses cast\n")
    if rng.chance(0.5) { text.add("browses audio\n") }
    var at = 3000
    for _ in 0..12 {
      at += if rng.chance(0.6) { rng.between(40, 130) } else { rng.below(3000) }
      text.add("at {at}ms unplug p{phone}\nat {at}ms plug p{phone}\n")
    }

    text.add("lose {pick(edit rng, ["60", "100"])}% from d0 to p{phone} between 0s and 40s\n")
    text.add("lose {pick(edit rng, ["0", "50"])}% from p{phone} to d0 between 0s and 40s\n")
  }

  text + "lose {pick(edit rng, ["0", "20"])}% between 0s and 40s\n"
}

// Homes for studies. Their steps often share an instant, 0s too, and the run may end in the midst
// of trouble. A device's two services never want one name, so a report tells them apart.
pub fn random_busy_home(seed: Int) -> Text {
  var rng = random.new(seed)
  gap_ms = [5, 400, 3000, 8000][rng.below(4)]
  var text = "end {8 * gap_ms + rng.between(1, 20_000)}ms\n"
  for device in 0..rng.between(4, 6) {
    var is_on = rng.chance(0.7)
    text.add("device d{device} on n{device % 4} {if is_on { "" } else { "unplugged" }}\n")
    for name in [pick(edit rng, ["TV", "tv", "TV (2)"]), "Den"] {
      if rng.chance(0.4) { continue }
      kind = pick(edit rng, ["cast", "cast", "audio"])
      text.add("offers {kind} '{name}' for {pick(edit rng, ["5s", "12s", "2m"])}\n")
    }

    for line in ["browses cast\n", "browses audio\n", "relays\n"] {
      if rng.chance(0.4) { text.add(line) }
    }

    var tick = 0
    for _ in 0..rng.below(5) {
      tick += rng.below(3)
      action = if is_on { pick(edit rng, ["unplug", "shutdown"]) } else { "plug" }
      text.add("at {tick * gap_ms}ms {action} d{device}\n")
      is_on = not is_on
    }

    for _ in 0..rng.below(3) {
      text.add("at {rng.below(6) * gap_ms}ms join n{device % 4} n{rng.below(device + 1) % 4}\n")
    }
  }

  text + "lose {pick(edit rng, ["0", "30", "70"])}%\nlose 100% to d1 between 3s and 12s\n"
}

// Adds rescans to a home, in bursts that start at one of its steps or somewhere before it. A rescan
// may go on any line, so it comes before or after the other steps of its instant. Those that would
// be mistakes are left out.
pub fn with_rescans(home: Str, seed: Int) -> Text {
  var rng = random.stream(seed, 1), lines = home.lines().map(line => "{line}")
  scenario = parse(home)
  step_times_ms = scenario.steps.map(step => step.at.ms()) + [0, 5000]
  for member in scenario.members.filter(member => not member.setup.picker_kinds.is_empty()) {
    for _ in 0..rng.between(1, 4) {
      var at = step_times_ms[rng.below(step_times_ms.size)]
      if rng.chance(0.5) { at = rng.below(at + 1) }
      for _ in 0..rng.between(1, 3) {
        place = rng.between(1, lines.size)
        lines.insert(place, "at {at}ms rescan {member.name}")
        _ = parse(lines.join("\n")) catch _ { _ = lines.remove(place) }
        at += rng.below([10, 150, 1200][rng.below(3)])
      }
    }
  }

  lines.join("\n") + "\n"
}

// Ends a home early, just when something happens in its run with this seed, or a millisecond to
// either side. About half of the time that's an entry's expiry, if there are any.
pub fn with_busy_end(home: Str, seed: Int) -> Text {
  var simulation = Simulation(parse(home), seed), rng = random.stream(seed, 2)
  var busy: List<Time> = [0s], expiries = List<Time>()
  while simulation.advance() is some(instant) {
    busy.push(instant.now)
    for event in instant.events {
      :picker(change) = event else continue
      if change.before.any(entry => entry.expires == instant.now) { expiries.push(instant.now) }
    }
  }

  times = if expiries.is_empty() or rng.chance(0.4) { busy } else { expiries }
  end_ms = max(times[rng.below(times.size)].ms() + [0, 0, 0, -1, 1][rng.below(5)], 1)
  kept = home.lines().filter(line => match line.words().list() {
    ["end", _] => false
    ["at", at, ..] => time.parse_duration(at) is some(step) and step.ms() < end_ms
    else => true
  })

  "{kept.join("\n")}\nend {end_ms}ms\n"
}

// ## Fixed homes

// A home, and the seeds to run it with.
pub data Replay { seeds: List<Int>, home: Text }

// The first television misses the second's probes and announcements, but the picker hears both.
pub const hidden_clash = """
  device first on lounge
    offers cast TV for 75m
  device second on lounge unplugged
    offers cast TV for 75m
  device phone on lounge
    browses cast
  at 130s plug second
  lose 100% from second to first between 130s and 133s
  end 80m
  """

// With this seed, c first probes at 19ms, a at 22ms and b at 25ms.
pub const crossing_probes_seed = 872

pub const crossing_probes = """
  device a on l
    offers cast TV for 20s
  device b on m
    offers cast TV for 20s
  device c on l
    offers cast TV for 20s
  device phone on l
    browses cast
  end 150s
  """

// At 50.715s, d2 loses "TV (2)" to d0, and then hears its own defense of that name while it still
// owes an answer for it. That answer could no longer be sent, so it mustn't count as saved.
pub const late_defense = Replay {
  seeds: [640],
  home: """
    device d0 on n0
      offers cast tv for 5s
      offers cast "TV (2)" for 5s
      browses audio
    device d1 on n1
      offers audio "TV (2)" for 30s
      offers cast TV for 30s
      browses cast
    device d2 on n2
      offers cast "TV (2)" for 12s
    device d3 on n0
      browses cast
      browses audio
      relays
    at 3924ms unplug d3
    at 3925ms plug d3
    at 9289ms shutdown d2
    at 9935ms plug d2
    at 19109ms join n1 n2
    at 22558ms join n0 n1
    lose 60% between 0s and 40s
    lose 100% from d0 to d1 between 0s and 23s
    end 150s
    """,
}

// With seed 26, one reply from d0 at 40.926s first takes "tv (2)" from d2, and then relays d2's
// answer for that name, which mustn't count as saved. The other seed first found this, under older
// rules, and no longer leads to it.
pub const claim_and_relayed_answer = Replay {
  seeds: [26, -32377],
  home: """
    device d0 on n0
      offers cast TV for 12s
      offers cast "TV (2)" for 5s
      browses cast
      relays
    device d1 on n1
      browses cast
      browses audio
    device d2 on n2
      offers cast TV for 30s
      offers cast tv for 12s
    device d3 on n0
      offers audio "TV (2)" for 5s
      browses cast
    at 1110ms unplug d2
    at 9709ms shutdown d3
    at 10488ms plug d2
    at 16228ms plug d3
    at 19291ms join n0 n1
    at 38638ms join n1 n2
    lose 60% between 0s and 40s
    lose 100% from d0 to d1 between 0s and 1s
    end 150s
    """,
}

// The relay d3 owes an answer for d0's "TV (2) (2)", but its copy is under half left when d0's own
// reply renews it at 16.946s. That answer had lapsed, so d3 mustn't report it as withheld.
pub const copy_lapses_in_a_relay = Replay {
  seeds: [3569287181],
  home: """
    device d0 on n0
      offers cast "TV (2)" for 12s
      offers cast TV for 30s
      relays
    device d1 on n1
      offers cast tv for 30s
      offers cast "TV (2)" for 30s
      browses cast
      browses audio
      relays
    at 9827ms shutdown d1
    at 9828ms plug d1
    at 18779ms shutdown d1
    at 18781ms plug d1
    device d2 on n2
      offers audio TV for 5s
      offers audio TV for 30s
      browses cast
    device d3 on n0
      browses audio
      relays
    at 390ms unplug d3
    at 8551ms plug d3
    device d4 on n1
      offers cast tv for 12s
    at 0ms join n0 n1
    at 4901ms join n1 n2
    lose 0% between 0s and 40s
    lose 100% from d0 to d1 between 0s and 17s
    end 150s
    """,
}

// The query comes 5 ms before the hub's copy is half gone, and the television replies first. So
// with --answer-all, the hub's copy is renewed in time for its own reply.
pub const copy_renewed_in_a_relay = Replay {
  seeds: [4],
  home: """
    device tv on n
      offers cast TV for 20s
      relays
    device hub on n
      relays
    device phone on n unplugged
      browses cast
    at 11838ms plug phone
    end 80s
    """,
}
