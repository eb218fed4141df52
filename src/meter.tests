import ./cache { Entry }
import ./parser { parse }
import ./samples { phone, tv_and_phone }
import ./score { Fill }
import ./simulation { PickerChange }

// Returns the gauge of the scenario's first picker.
fn measured(lines: [Str], seed: Int = 1) -> Gauge {
  scenario = parse(lines.join("\n"))
  var simulation = Simulation(scenario, seed), meter = Meter(simulation)
  while simulation.advance() is some(instant) { meter.watch(instant, simulation) }
  meter.finish(scenario.end)[0]
}

fn fill_starts(lines: [Str]) -> List<Time> { measured(lines).score.fills().map(fill => fill.from) }

const deaf_phone = "lose 100% to phone between 2s and 1h"
const loft = "device lamp on loft unplugged"

test "a service is missing from when it has power, even if nothing can get through" {
  expect measured([tv_and_phone, "end 1m"]).score.fills() == [Fill { from: 0s, took: 822ms }]

  score = measured([tv_and_phone, "lose 100%", "end 1m"]).score
  expect score.fills() == [Fill { from: 0s, took: none }]
  expect score.missing == 1m and score.wrong == 1m
}

test "a service of another kind, on another network or with no power isn't missing" {
  other = each(
    "device d on lounge\noffers audio A for 20s",
    "device d on loft\noffers cast A for 20s",
    "device d on lounge unplugged\noffers cast A for 20s",
  )
  expect measured([tv_and_phone, other, "lose 100% from d", "end 1m"]).score.wrong == 822ms
}

test "a picker is judged after the steps at 0s, and not at the end" {
  late_tv = "device tv on lounge unplugged\noffers cast TV for 20s\n{phone}"
  expect measured([late_tv, "at 0s plug tv", "end 1m"]).score.fills()[0].took == 822ms
  expect measured([late_tv, "at 1ms plug tv", "end 1m"]).score.fills()[0].took == 0s
  expect measured([late_tv, "end 0s"]).score.fills() == [Fill { from: 0s, took: none }]
  expect measured([tv_and_phone, "end 822ms"]).score.fills() == [Fill { from: 0s, took: none }]
}

test "a picker with no power is never wrong" {
  score = measured([tv_and_phone, "lose 100%", "at 5s unplug phone", "end 1m"]).score
  expect score.wrong == 5s and score.fills() == [Fill { from: 0s, took: none }]
}

test "a fill starts with the power, and with each join that enlarges the network" {
  joins = "at 5s join loft lounge\nat 6s join lounge loft\nat 7s join lounge lounge"
  expect fill_starts([tv_and_phone, loft, joins, "end 1m"]) == [0s, 5s]

  elsewhere = "device fan on attic\nat 5s join loft attic\nat 9s join attic lounge"
  expect fill_starts([tv_and_phone, loft, elsewhere, "end 1m"]) == [0s, 9s]

  while_off = "at 4s unplug phone\nat 5s join loft lounge\nat 8s plug phone\nat 9s join lounge loft"
  expect fill_starts([tv_and_phone, loft, while_off, "end 1m"]) == [0s, 8s]
}

test "an instant starts one fill at most, and none if it leaves the device off" {
  steps = "at 5s join lounge loft\nat 5s unplug phone\nat 5s plug phone"
  expect fill_starts([tv_and_phone, loft, steps, "end 1m"]) == [0s, 5s]
  expect fill_starts([tv_and_phone, loft, steps, "at 5s shutdown phone", "end 1m"]) == [0s]
  expect fill_starts([tv_and_phone, "at 0s unplug phone", "end 1m"]).is_empty()
}

test "a rescan starts a fill, under the rules for any other" {
  rescan = "at 5s rescan phone"
  expect fill_starts([tv_and_phone, rescan, "at 5001ms rescan phone", "end 1m"]) == [0s, 5s, 5001ms]
  expect fill_starts([tv_and_phone, loft, rescan, "at 5s join lounge loft", rescan, "end 1m"])
    == [0s, 5s]
  expect fill_starts([tv_and_phone, "at 0s rescan phone", "end 1m"]) == [0s]
  expect fill_starts([tv_and_phone, rescan, "at 5s unplug phone", "end 1m"]) == [0s]
}

test "a rescan doesn't end a fill that's under way" {
  expect measured([tv_and_phone, "at 500ms rescan phone", "end 1m"]).score.fills()
    == [Fill { from: 0s, took: 822ms }, Fill { from: 500ms, took: 322ms }]
}

test "an entry that's heard again in the instant of a rescan is never missing" {
  score = measured([tv_and_phone, "at 1822ms rescan phone", "end 1m"]).score
  expect score.fills()[1] == Fill { from: 1822ms, took: 0s } and score.missing == 822ms
}

test "an entry that a rescan removes drops out only if its lifetime is up" {
  expect measured([tv_and_phone, deaf_phone, "at 21816ms rescan phone", "end 1m"]).drop_outs == 0
  expect measured([tv_and_phone, deaf_phone, "at 21817ms rescan phone", "end 1m"]).drop_outs == 1
}

test "an old entry is good again once its service offers the name, though that isn't heard" {
  score = measured([tv_and_phone, deaf_phone, "at 5s unplug tv", "at 8s plug tv", "end 20s"]).score
  probing = score.stale - 3s
  expect 750ms <= probing < 1s
  expect score.missing == 822ms + probing and score.wrong == 822ms + 3s + probing
}

test "an entry drops out only if it's good, and its picker is on, once that instant is over" {
  expect measured([tv_and_phone, deaf_phone, "end 1m"]).drop_outs == 1
  expect measured([tv_and_phone, deaf_phone, "end 21817ms"]).drop_outs == 0

  device = each("tv", "phone")
  expect measured([tv_and_phone, deaf_phone, "at 21817ms unplug {device}", "end 1m"]).drop_outs == 0
  expect measured([tv_and_phone, deaf_phone, "at 21818ms unplug {device}", "end 1m"]).drop_outs == 1
}

test "an entry that's renewed in the instant that it would expire doesn't drop out" {
  var simulation = Simulation(parse("{tv_and_phone}\nend 5s"), 1), gauge = Gauge(1, "cast")
  while simulation.advance() is not none {}

  [entry] = simulation.picker_contents(1, 0, 5s) else panic("the phone has heard the television")
  renewed = PickerChange {
    device: 1,
    kind: "cast",
    before: [Entry { ..entry, expires: 5s }],
    after: [entry],
  }

  gauge.see(renewed, 5s, simulation)
  expect gauge.drop_outs == 0
  gauge.see(PickerChange { ..renewed, after: [] }, 5s, simulation)
  expect gauge.drop_outs == 1
}

test "an entry that's lost with a restart of its picker doesn't drop out" {
  expect measured([tv_and_phone, "at 5s unplug phone", "at 5s plug phone", "end 1m"]).drop_outs == 0
}

test "names are doubled whatever their case, their spaces, or how an accent was typed" {
  rivals = "device a on lounge\noffers cast 'Caf\u{e9}' for 1h\ndevice b on lounge\n"
    + "offers cast ' CAFE\u{301}' for 1h\nlose 100% to a\nlose 100% to b"
  score = measured([phone, rivals, "end 1m"]).score
  expect score.doubled == 1m - score.missing and score.stale == 0s and score.wrong == 1m
}

// The phone knows only the second service, as "TV (2)". After the restart the first service loses
// "TV", and with seed 9 it wins "TV (2)". With seed 1, the second offers it again at 20874ms.
test "an entry isn't good just because another service of its device has taken the name" {
  devices = "{phone}\ndevice tv on lounge\noffers cast TV for 5s\n"
    + "offers cast 'TV (2)' for 1h\ndevice rival on lounge unplugged\noffers cast TV for 1h"
  steps = "at 5s unplug tv\nat 6s plug rival\nat 20s plug tv"
  expect measured([devices, deaf_phone, steps, "end 1m"], seed: 9).score.stale == 1m - 5s
  expect measured([devices, deaf_phone, steps, "end 1m"], seed: 1).score.stale == 20874ms - 5s
}
