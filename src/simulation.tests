import ./homes
import ./parser { parse }
import ./samples { FewDevices, phone, tv }

// What a run came to, with each picker's contents as "name@address".
type Outcome {
  pickers: List<(Time, List<Text>)> = [],
  renamings: List<(Address, Text)> = [],
  open_clash_count: Int = 0,
}

fn outcome_of(lines: [Str], seed: Int) -> Outcome {
  var simulation = Simulation(parse(lines.join("\n")), seed), outcome = Outcome {}
  while simulation.advance() is some(instant) {
    for event in instant.events {
      if event is :picker(change) {
        names = change.after.map(entry => "{entry.service.name.text}@{entry.service.id.device}")
        outcome.pickers.push((instant.now, names))
      }

      if event is :act(address, :rename(renaming)) {
        outcome.renamings.push((address, renaming.new_name))
      }
    }
  }

  outcome.open_clash_count = simulation.open_clashes().size
  outcome
}

test "a healthy service appears within about a second, and never drops out" (seed: Int) {
  lifetime = each("5s", "20s", "1h")
  outcome =
    outcome_of(["device tv on lounge", "offers cast TV for {lifetime}", phone, "end 2m"], seed)
  expect outcome.pickers is [(at, ["TV@0"])] and at <= 1005ms
}

// These lifetimes fall in every way across the minute between regular queries.
type LifetimeSeconds = Int where 5 <= it <= 300

test "a healthy service doesn't drop out once the queries have slowed, with or without a relay" (
  seed: Int,
  lifetime: LifetimeSeconds,
  has_relay: Bool,
) {
  hub = if has_relay { "device hub on lounge\nrelays" } else { "" }
  offer = "device tv on lounge\noffers cast TV for {lifetime}s"
  expect outcome_of([offer, hub, phone, "end 20m"], seed).pickers is [(_, ["TV@0"])]
}

test "a picker that opens late fills in a quarter of a second" (seed: Int) {
  late_phone = "device phone on lounge unplugged\nbrowses cast\nat 10s plug phone"
  outcome = outcome_of([tv, late_phone, "end 1m"], seed)
  expect outcome.pickers is [(at, ["TV@0"])] and 10s < at <= 10250ms
}

test "an unplugged service stays one lifetime after its last announcement" (seed: Int) {
  outcome = outcome_of([tv, phone, "at 5s unplug tv", "end 1m"], seed)
  expect outcome.pickers is [(added, ["TV@0"]), (removed, [])] and removed == added - 5ms + 21s
}

test "a service that's shut down goes at once" (seed: Int) {
  outcome = outcome_of([tv, phone, "at 5s shutdown tv", "end 1m"], seed)
  expect outcome.pickers is [_, (removed, [])] and removed == 5005ms
}

// The television has power for a while, and then has none for a while.
data Spell { on_ms: SpellMs, ends_in_shutdown: Bool, off_ms: SpellMs }

// Probing takes 750 to 1000 ms.
type SpellMs = Int where 0 <= it <= 2000

// The rival comes when the television first goes off, so it may take a name meanwhile.
test "whatever came before, a shutdown clears a device from a picker that misses nothing" (
  seed: Int,
  spells: List<Spell>,
  last_ms: SpellMs,
) {
  var home = "{tv}\noffers cast Den for 75m\n{phone}\ndevice hub on lounge\nrelays\n"
    + "device rival on lounge unplugged\noffers cast Den for 75m\nat 2s plug rival\n"
    + "at 2s unplug tv\nat 2s plug tv\n"
  var at = 2000
  for spell in spells {
    at += spell.on_ms
    home.add("at {at}ms {if spell.ends_in_shutdown { "shutdown" } else { "unplug" }} tv\n")
    at += spell.off_ms
    home.add("at {at}ms plug tv\n")
  }

  at += last_ms
  home.add("at {at}ms shutdown tv\nend {at + 5000}ms")
  changes = outcome_of([home], seed).pickers
  for index, (_, names) in changes {
    is_replaced_in_time = changes.get(index + 1) is some((next, _)) and next.ms() <= at + 5
    expect is_replaced_in_time or names.all(name => not name.ends_with("@0"))
  }

  expect changes.last()?.1 is some([name]) and name.ends_with("@3")
}

test "a newcomer is renamed before anyone sees it" (seed: Int) {
  newcomer = "device new on lounge unplugged\noffers cast tv for 20s\nat 10s plug new"
  outcome = outcome_of([newcomer, tv, phone, "end 1m"], seed)
  expect outcome.renamings == [(0, "tv (2)")]
  expect outcome.pickers.map(change => change.1) == [["TV@1"], ["TV@1", "tv (2)@0"]]
}

test "two services of one device settle a clash like any others" (seed: Int) {
  outcome = outcome_of([tv, "offers cast TV for 20s", "browses cast", "lose 100%", "end 1m"], seed)
  expect outcome.pickers.last()?.1 == ["TV@0", "TV (2)@0"]
}

test "after a join, the older claim keeps the name as soon as a picker asks" (seed: Int) {
  loft = "device new on loft unplugged\noffers cast TV for 20s\nat 5s plug new"
  join = "at 30s join lounge loft\nend 2m"
  outcome = outcome_of([loft, tv, phone, join], seed)
  expect outcome.renamings == [(0, "TV (2)")] and outcome.open_clash_count == 0
  expect outcome.pickers.last()?.1 == ["TV@1", "TV (2)@0"]

  expect outcome_of([loft, tv, join], seed) == Outcome { open_clash_count: 1 }
  expect outcome_of([loft, tv, phone, "end 2m"], seed).open_clash_count == 0
}

// With this seed, the two televisions probe at 115ms and 116ms.
test "two devices don't both give way when the winner restarts as their probes cross" {
  rival = "device rival on loft\noffers cast TV for 20s\nat 100ms join lounge loft"
  outcome = outcome_of([tv, rival, "at 116ms unplug tv", "at 116ms plug tv", "end 5s"], 49)
  expect outcome.renamings == [(1, "TV (2)")]
}

test "a relay doesn't keep an unplugged service alive" (seed: Int) {
  relays = "device r1 on lounge\nrelays\ndevice r2 on lounge\nrelays"
  late_phone = "device phone on lounge unplugged\nbrowses cast\nat 6s plug phone"
  outcome = outcome_of([tv, relays, late_phone, "at 5s unplug tv", "end 1m"], seed)
  expect outcome.pickers is [(_, ["TV@0"]), (removed, [])] and 21750ms <= removed < 22s
}

// The second query is a second after the first, and each may wait for 120 ms.
test "pickers that hear no relay fill by their second query, and stay full" (
  seed: Int,
  lifetime: LifetimeSeconds,
  relay_count: FewDevices,
  phone_count: FewDevices,
) {
  var home = "device tv on n\noffers cast TV for {lifetime}s\nend 6m\n"
  for at in 0..relay_count { home.add("device hub{at} on n\nrelays\n") }
  for at in 0..phone_count {
    home.add("device phone{at} on n unplugged\nbrowses cast\nat 3s plug phone{at}\n")
    for relay in 0..relay_count { home.add("lose 100% from hub{relay} to phone{at}\n") }
  }

  changes = outcome_of([home], seed).pickers
  expect changes.size == phone_count
  for (at, names) in changes { expect names == ["TV@0"] and at <= 3s + 1250ms }
}

test "relays don't hide a clash after a join" (seed: Int) {
  lounge = "device a on lounge\noffers cast TV for 1h\ndevice r1 on lounge\nrelays"
  loft = "device b on loft\noffers cast TV for 1h\ndevice r2 on loft\nrelays"
  outcome = outcome_of([lounge, loft, phone, "at 10s join lounge loft", "end 20s"], seed)
  expect outcome.renamings.size == 1 and outcome.open_clash_count == 0
}

fn count_announcements(home: Str) -> Int {
  var simulation = Simulation(parse(home), 1), count = 0
  while simulation.advance() is some(instant) {
    count += instant.events.count(event => event is :act(_, :send(:announcement(_))))
  }

  count
}

test "a relay's reply that lists ten rivals draws one announcement from each" {
  var home = "device hub on n\nrelays\ndevice phone on n unplugged\nbrowses cast\n"
  for at in 0..10 {
    home.add("device tv{at} on n\noffers cast TV for 2m\nlose 100% to tv{at} between 0s and 3s\n")
  }

  // The rest are the two that come with each name: ten of "TV", and then nine new ones.
  expect count_announcements("{home}at 4s plug phone\nend 1m") <= 10 + 2 * 19
}

test "defenses don't multiply when each television can't hear the older ones" {
  var home = "end 1m\n"
  for at in 0..12 {
    home.add("device tv{at} on n unplugged\noffers cast TV for 2m\nat {2 * at}s plug tv{at}\n")
    for older in 0..at { home.add("lose 100% from tv{older} to tv{at}\n") }
  }

  // Each announces twice, and in each of the 66 pairs the older answers the other's five packets.
  expect count_announcements(home) <= 12 * 2 + 66 * 5
}

// The next three tests come close to the times that NOTES.md gives for rule 5, and hold both sides.
test "a clash that outlasts one query's losses takes a minute to settle" (seed: Int) {
  losses = "lose 100% from second to first between 183s and 183200ms\n"
    + "lose 100% from first to second between 183s and 183200ms"
  outcome = outcome_of([homes.hidden_clash, losses], seed)
  [_, (began, both), (settled, winner), (renamed, last)] =
    outcome.pickers else panic("the picker changes four times")
  expect both == ["TV@0", "TV@1"] and winner == ["TV@0"] and last == ["TV@0", "TV (2)@1"]
  expect began <= 131005ms
  expect 59s < settled - 183200ms <= 60135ms
  expect settled + 750ms - 5ms <= renamed <= settled + 1s
}

test "a service that's joined just after a query takes a minute to appear" (seed: Int) {
  loft = "device tv on loft\noffers cast TV for 75m"
  outcome = outcome_of([loft, phone, "at 63200ms join lounge loft", "end 5m"], seed)
  expect outcome.pickers is [(at, ["TV@0"])] and 59s < at - 63200ms <= 60135ms
}

test "an unplugged service shares its name with its replacement for a whole lifetime" (seed: Int) {
  devices = "device old on lounge\noffers cast TV for 75m\n"
    + "device new on lounge unplugged\noffers cast TV for 75m"
  outcome = outcome_of([devices, phone, "at 3s unplug old", "at 3s plug new", "end 2h"], seed)
  expect outcome.pickers is [_, (_, ["TV@0", "TV@1"]), (at, ["TV@1"])] and 75m < at <= 2s + 75m
}

const deaf_hub = "device hub on lounge\nrelays\nlose 100% to hub between 3s and 9s"

// The hub holds the first claim. The phone hears the second, after a goodbye or without one.
test "after a rescan, a relay can't bring back a claim that a later one replaced" (seed: Int) {
  steps =
    "at 3s {each("shutdown", "unplug")} tv\nat 4s plug tv\nat 8s unplug tv\nat 9s rescan phone"
  outcome = outcome_of([tv, phone, deaf_hub, steps, "end 1m"], seed)
  expect outcome.pickers.last() is some((at, [])) and at == 9s
}

test "a relay's own picker gets an unplugged service back from it after a rescan" (seed: Int) {
  outcome =
    outcome_of([tv, phone, "relays", "at 3s unplug tv", "at 5s rescan phone", "end 9s"], seed)
  expect outcome.pickers is [_, (emptied, []), (refilled, ["TV@0"])]
    and emptied == 5s
    and 5010ms < refilled <= 5024ms
}

test "a viewer who keeps rescanning gets a query each second, and no more" (seed: Int) {
  var home = "{phone}\nend 5s\n", asked = List<Time>()
  for press in 0..50 { home.add("at {press * 100}ms rescan phone\n") }
  var simulation = Simulation(parse(home), seed)
  while simulation.advance() is some(instant) {
    for event in instant.events {
      if event is :act(_, :send(:query(_))) { asked.push(instant.now) }
    }
  }

  expect asked == [0s, 1s, 2s, 3s, 4s]
}
