import ./device { Setup }

test "every kind of line is read, and steps are put in order" {
  scenario = parse("""
    # Comments and blank lines are skipped.

    device tv on lounge
      offers cast "Ann's TV #1" for 2m  # the big one
    device phone on loft unplugged
      browses cast
      relays
    at 1m unplug tv
    at 1.5s plug phone
    at 1m join lounge loft
    at 1m10s shutdown phone
    at 1m rescan phone
    lose 10%
    lose 100% from tv to phone between 5s and 6s
    end 5m
    """)
  service = ServiceSetup { kind: "cast", name: "Ann's TV #1", lifetime: 2m }
  expect scenario == Scenario {
    networks: ["lounge", "loft"],
    members: [
      Member { name: "tv", network: 0, starts_on: true, setup: Setup { services: [service] } },
      Member {
        name: "phone",
        network: 1,
        starts_on: false,
        setup: Setup { picker_kinds: ["cast"], is_relay: true },
      },
    ],
    steps: [
      Step { at: 1500ms, action: :plug_in(1) },
      Step { at: 60s, action: :unplug(0) },
      Step { at: 60s, action: :join(0, 1) },
      Step { at: 60s, action: :rescan(1) },
      Step { at: 70s, action: :shut_down(1) },
    ],
    losses: [
      LossRule { percent: 10 },
      LossRule { percent: 100, sender: 0, receiver: 1, period: (5s, 6s) },
    ],
    end: 5m,
  }
}

// Returns what's wrong with a line that follows a good start.
fn mistake_in(line: Str) -> Text {
  _ = parse("end 1m\ndevice tv on lounge\nbrowses cast\n{line}") catch e {
    return if e.line == 4 { e.message } else { "wrong line" }
  }

  "nothing"
}

test mistake_in {
  "hello"                              => "a line starts with device, offers, browses, relays, at, lose or end"
  "device radio"                       => "expected: device NAME on NETWORK [unplugged]"
  "device tv on loft"                  => "tv is declared twice"
  "offers cast Living Room for 1m"     => `expected: offers KIND "NAME" for LIFETIME`
  `offers cast "TV for 1m`             => "a quote isn't closed"
  `offers cast "TV for 1m\`            => "a quote isn't closed"
  `offers cast $'T\x' for 1m`          => "a $'...' word has an escape that isn't valid"
  `offers cast TV for 1m\`             => "a line can't end in a backslash"
  `offers cast TV for 1m # it's \`     => "nothing"
  `device radio on loft\\`             => "nothing"
  `offers cast " " for 1m`             => "a word is blank"
  "offers cast T\u{1b}V for 1m"        => "a word has a control character in it"
  "offers cast TV for 4999ms"          => "a lifetime is 5s or more"
  "offers cast TV for 5s"              => "nothing"
  "offers cast TV for 120"             => "120 isn't a time, such as 1.5s or 2m30s"
  "browses cast"                       => "tv already browses cast"
  "relays cast"                        => "expected nothing after relays"
  "at 1s unplug radio"                 => "no device above is named radio"
  "at 1s join lounge loft"             => "no device above is on a network named loft"
  "at 1s plug tv"                      => "tv is already on by then"
  "at 1m unplug tv"                    => "this isn't before the end"
  "at -1s unplug tv"                   => "a time is a whole number of milliseconds, and isn't negative"
  "at 1.5ms unplug tv"                 => "a time is a whole number of milliseconds, and isn't negative"
  "lose 101%"                          => "a loss is a whole number from 0% to 100%"
  "lose 5% to"                         => "expected: lose N% [from DEVICE] [to DEVICE] [between TIME and TIME]"
  "lose 5% between 2s and 2s"          => "the period has to end after it starts"
  "lose 5"                             => "expected: lose N% [from DEVICE] [to DEVICE] [between TIME and TIME]"
  "browses"                            => "expected: browses KIND"
  "at 1s"                              => "expected: at TIME plug|unplug|shutdown|rescan DEVICE, or at TIME join NETWORK NETWORK"
  "at 9s unplug tv\nat 8s shutdown tv" => "tv is already off by then"
  "at 1s rescan radio"                 => "no device above is named radio"
  "at 1m rescan tv"                    => "this isn't before the end"
  "at 9s rescan tv\nat 8s shutdown tv" => "tv is off by then"
  "at 9s rescan tv\nat 9s unplug tv"   => "nothing"
  "end"                                => "expected: end TIME"
  "end 2m"                             => "the end is given twice"
}

type Place = between_words | in_word | in_single | in_double | in_dollar

const open_quote = "a quote isn't closed"
const last_backslash = "a line can't end in a backslash"
const bad_escape = "a $'...' word has an escape that isn't valid"

// Reads a line by the shell's rules. Of the characters below, only c makes a bad escape.
fn quoting_mistake(line: Str) -> Str? {
  var place = Place.between_words, at = 0, has_bad_escape = false
  while line.get(at) is some(c) {
    next = line.get(at + 1)
    is_quoted = place is :in_single | :in_double | :in_dollar
    at += 1
    if c == '\\' and place is not :in_single {
      if next is none and not is_quoted { return last_backslash }
      if place is :in_dollar and next == 'c' { has_bad_escape = true }
      if not is_quoted { place = :in_word }
      at += 1
    } else if is_quoted {
      if c == (if place is :in_double { '"' } else { '\'' }) { place = :in_word }
    } else if c == '#' and place is :between_words {
      break
    } else if c == '$' and next == '\'' {
      place = :in_dollar
      at += 1
    } else {
      place = match c {
        ' ' => :between_words
        '\'' => :in_single
        '"' => :in_double
        else => :in_word
      }
    }
  }

  if place is :in_single | :in_double | :in_dollar { return open_quote }
  if has_bad_escape { bad_escape } else { none }
}

test "every short line is refused for just the mistake in its quoting, if it has one" {
  set_time_limit(120s)
  var lines: List<Text> = [""]
  for _ in 0..6 {
    lines = lines.flat_map(line => [" ", "c", "#", "$", "'", "\"", "\\"].map(c => "{line}{c}"))
    for line in lines {
      message = mistake_in(line)
      is_about_quoting = message == open_quote or message == last_backslash or message == bad_escape
      expect (line, if is_about_quoting { message[..] } else { none })
        == (line, quoting_mistake(line))
    }
  }
}

test "a service needs a device, and a scenario needs an end" {
  expect parse("offers cast TV for 1m") fails Mistake {
    line: 1,
    message: "this belongs below a device line",
  }

  expect parse("") fails Mistake { line: none, .. }
}

test "a rescan needs a picker, which may be given below it, and then power" {
  start = "end 1m\ndevice tv on lounge unplugged\nat 1s rescan tv\n"
  expect parse(start) fails Mistake { line: 3, message: "tv has no picker" }
  expect parse("{start}browses cast\nat 1s plug tv") fails Mistake {
    line: 3,
    message: "tv is off by then",
  }

  expect parse("{start}browses cast\nat 0s plug tv") succeeds
}
