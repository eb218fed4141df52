import ./samples { cast }

fn Cache.names(self, now: Time) -> List<Text> {
  @live_entries(now).map(entry => entry.service.name.text)
}

test "a service expires one lifetime after it was sent, to the microsecond" {
  var cache = Cache()
  cache.hear(Record.fresh(cast(0)), 1s + transit)
  expect cache.names(101s - 1us) == ["TV"]
  expect cache.names(101s).is_empty()
  expect cache.records(41s) == [Record { service: cast(0), left: 60s }]
}

test "a staler copy doesn't shorten a lifetime" {
  var cache = Cache()
  cache.hear(Record.fresh(cast(0)), transit)
  cache.hear(Record { service: cast(0), left: 10s }, 1s)
  expect cache.names(99s) == ["TV"]
}

test "a new name replaces the old one, in whichever order the news comes" {
  renamed = cast(0, "TV (2)", since: 5s)
  var news = [0, 1, 2], cache = Cache()
  news.swap(0, each(0..3))
  news.swap(1, each(1..3))
  for item in news {
    match item {
      0 => cache.hear(Record.fresh(cast(0)), 9s)
      1 => cache.hear_goodbye(cast(0), 9s)
      else => cache.hear(Record.fresh(renamed), 9s)
    }
  }

  expect cache.names(10s) == ["TV (2)"]
}

test "after a goodbye, only a new claim brings a service back" {
  var cache = Cache()
  cache.hear(Record.fresh(cast(0)), 1s)
  cache.hear_goodbye(cast(0), 2s)
  cache.hear(Record.fresh(cast(0)), 3s)
  expect cache.names(3s).is_empty()

  cache.hear(Record.fresh(cast(0, since: 4s)), 5s)
  expect cache.names(5s) == ["TV"]
}

test "a service that was made to expire comes back with any copy that's heard" {
  var cache = Cache()
  cache.hear(Record.fresh(cast(0)), transit)
  cache.expire_all(10s)
  expect cache.names(10s).is_empty()

  cache.hear(Record { service: cast(0), left: 1s }, 10s + transit)
  expect cache.records(10s + transit) == [Record { service: cast(0), left: 1s - transit }]
}

test "a goodbye outlasts that, even if a new claim has taken its place" {
  var cache = Cache()
  cache.hear_goodbye(cast(0), 2s)
  if each(false, true) { cache.hear(Record.fresh(cast(0, "TV (2)", since: 2s)), 3s) }
  cache.expire_all(4s)
  cache.hear(Record.fresh(cast(0)), 5s)
  expect cache.names(5s).is_empty()
}
