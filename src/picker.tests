import random
import ./samples { cast }

fn opened(seed: Int = 1) -> Picker {
  var rng = random.new(seed)
  Picker.open("cast", 0s, edit rng)
}

// Wakes the picker whenever it asks to be woken, and returns when it sent queries.
fn Picker.run(edit self, from: Time, until: Time) -> List<Time> {
  var asked = List<Time>(), now = @next_due(from)
  while now < until {
    if @wake(now) is not none { asked.push(now) }
    now = @next_due(now)
  }

  asked
}

test "queries start at once, and slow down to one a minute" (seed: Int) {
  var picker = opened(seed)
  asked = picker.run(0s, 200s)
  expect 20ms <= asked[0] <= 120ms
  expect asked.map(at => at - asked[0]) == [0s, 1s, 3s, 7s, 15s, 31s, 63s, 123s, 183s]
}

test "a picker shows its own kind, in order of name, until each service expires" {
  var picker = opened()
  picker.hear(Record.fresh(cast(0, "lounge")), transit)
  picker.hear(Record.fresh(cast(1, "Kitchen")), 10s + transit)
  picker.hear(Record.fresh(cast(2, "Study")), 10s + transit)
  picker.hear(Record.fresh(Service { ..cast(3, "Radio"), kind: "audio" }), 10s)
  expect picker.contents(20s).map(entry => entry.service.id.device) == [1, 0, 2]

  picker.hear_goodbye(cast(2, "Study"), 30s)
  expect picker.contents(100s).map(entry => entry.service.id.device) == [1]
}

test "a query lists what's known, with the lifetime that's left" {
  var picker = opened()
  picker.hear(Record { service: cast(0), left: 1s }, transit)
  picker.hear(Record.fresh(cast(1)), transit)
  query = picker.wake(30s) else panic("a query is overdue")
  expect query.known.values() == [Record { service: cast(1), left: 70s }]
}

test "a picker asks four more times before a service expires" (seed: Int) {
  var picker = opened(seed)
  _ = picker.run(0s, 64s)
  picker.hear(Record.fresh(Service { ..cast(0), lifetime: 40s }), 64s + transit)
  asked = picker.run(64s + transit, 120s)
  expect 96s <= asked[0] < 96800ms
  expect asked.map(at => at - asked[0]) == [0s, 2s, 4s, 6s]
}

test "it asks at the same four points of a long lifetime" (seed: Int) {
  lifetime = each(2m, 75m)
  var picker = opened(seed)
  picker.hear(Record.fresh(Service { ..cast(0), lifetime }), transit)
  asked = picker.run(transit, lifetime)
  for percent in [80, 85, 90, 95] {
    expect asked.any(at => lifetime / 100 * percent <= at <= lifetime / 100 * (percent + 2))
  }
}

test "many dying services cause no more than a query a second" {
  var picker = opened()
  for device in 0..50 { picker.hear(Record.fresh(cast(device)), device * 70ms) }
  asked = picker.run(0s, 120s)
  for at in 1..asked.size { expect asked[at] - asked[at - 1] >= 1s }
}

test "a rescan empties a picker, which asks at once and slows down afresh" (seed: Int) {
  var picker = opened(seed)
  picker.hear(Record.fresh(Service { ..cast(0), lifetime: 75m }), transit)
  at = each(0s, 10s, 200s)
  _ = picker.run(0s, at)
  picker.rescan(at)
  expect picker.contents(at).is_empty()
  expect picker.run(at, at + 2m).map(asked => asked - at) == [0s, 1s, 3s, 7s, 15s, 31s, 63s]
}

test "rescans within a second of a query share one query, when that second is up" {
  var picker = opened()
  expect picker.wake(10s) is not none
  for at in [10s, 10500ms, 10999ms] {
    picker.rescan(at)
    expect picker.wake(at) is none
  }

  expect picker.run(10999ms, 20s) == [11s, 12s, 14s, 18s]
}
