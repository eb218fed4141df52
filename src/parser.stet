// Reads a scenario from its text, which README.md describes.
import shlex
import time
import unicode
import ./device { ServiceSetup }
import ./picker { shortest_lifetime }
import ./scenario { Action, LossRule, Member, NetworkId, Percent, Scenario, Step }
import ./service { Address, Time }

pub data Mistake { line: Int?, message: Text }

// A mistake whose line isn't known yet.
data Problem { message: Text }

fn problem(message: Str) -> Problem { Problem { message } }

type Parser {
  networks: List<Text> = [],
  members: List<Member> = [],
  steps: List<(Int, Step)> = [],  // each with its line number
  losses: List<LossRule> = [],
  end: Time? = none,
}

pub fn parse(text: Str) -> Scenario uses nothing {
  var parser = Parser {}
  for index, line in text.trim_prefix("\u{feff}").lines() {
    parser.read_line(line, index + 1) catch e {
      fail Mistake { line: index + 1, message: e.message }
    }
  }

  parser.finish()
}

fn Parser.read_line(edit self, line: Str, line_number: Int) {
  words = split_words(line) else fail quoting_problem(line)
  if words.any(word => word.char_list().any(c => c.is_unsafe_to_print())) {
    fail problem("a word has a control character in it")
  }

  if words.any(word => unicode.trim(word).is_empty()) { fail problem("a word is blank") }
  keyword = words.first() else return
  match keyword {
    "device" => @read_device(words[1..])
    "offers" => @read_offer(words[1..])
    "browses" => @read_picker(words[1..])
    "relays" => @read_relay(words[1..])
    "at" => @steps.push((line_number, @read_step(words[1..])))
    "lose" => @losses.push(@read_loss(words[1..]))
    "end" => @read_end(words[1..])
    else => fail problem("a line starts with device, offers, browses, relays, at, lose or end")
  }
}

fn split_words(line: Str) -> List<Text>? { shlex.split(line, skip_comments: true) }

// shlex doesn't say which of three mistakes stopped it. So this mends them one at a time, and
// blames the one whose repair lets the line be split. If neither repair does, only an open quote is
// left.
fn quoting_problem(line: Str) -> Problem {
  escapes_mended = mend_escapes(line)
  if split_words(escapes_mended) is not none {
    return problem("a $'...' word has an escape that isn't valid")
  }

  if split_words(mend_last_backslash(escapes_mended)) is not none {
    return problem("a line can't end in a backslash")
  }

  problem("a quote isn't closed")
}

// This makes a valid escape after any backslash, and has no part in quoting.
const harmless_letter: Char = 'n'

// A bad escape, such as \c or \x with no number, becomes \n. Words and quotes stay where they were.
fn mend_escapes(line: Str) -> Text {
  var mended = ""
  for c in line.chars {
    affects_quoting = c.is_space() or c is '\\' | '\'' | '"' | '$' | '#'
    mended.push_char(if affects_quoting { c } else { harmless_letter })
  }

  mended
}

// Gives a last backslash something to escape. That can't close a quote.
fn mend_last_backslash(line: Str) -> Text { "{line}{harmless_letter}" }

fn Parser.read_device(edit self, words: [Text]) {
  starts_on = match words {
    [_, "on", _] => true
    [_, "on", _, "unplugged"] => false
    else => fail problem("expected: device NAME on NETWORK [unplugged]")
  }

  name = words[0]
  if @members.any(member => member.name == name) { fail problem("{name} is declared twice") }
  @networks.push_unique(words[2])
  @members.push(Member { name, network: @network(words[2]), starts_on })
}

fn Parser.read_offer(edit self, words: [Text]) {
  [kind, name, "for", length] = words else fail problem(`expected: offers KIND "NAME" for LIFETIME`)
  lifetime = read_time(length)
  if lifetime < shortest_lifetime { fail problem("a lifetime is {shortest_lifetime} or more") }
  @members[@latest_device()].setup.services.push(ServiceSetup { kind, name, lifetime })
}

fn Parser.read_picker(edit self, words: [Text]) {
  [kind] = words else fail problem("expected: browses KIND")
  edit member = @members[@latest_device()]
  if member.setup.picker_kinds.has(kind) { fail problem("{member.name} already browses {kind}") }
  member.setup.picker_kinds.push(kind)
}

fn Parser.read_relay(edit self, words: [Text]) {
  if not words.is_empty() { fail problem("expected nothing after relays") }
  @members[@latest_device()].setup.is_relay = true
}

fn Parser.read_step(self, words: [Text]) -> Step {
  action: Action = match words {
    [_, "plug", name] => :plug_in(@address(name))
    [_, "unplug", name] => :unplug(@address(name))
    [_, "shutdown", name] => :shut_down(@address(name))
    [_, "rescan", name] => :rescan(@address(name))
    [_, "join", first, second] => :join(@network(first), @network(second))
    else => fail problem(
      "expected: at TIME plug|unplug|shutdown|rescan DEVICE, or at TIME join NETWORK NETWORK"
    )
  }

  Step { at: read_time(words[0]), action }
}

fn Parser.read_loss(self, words: [Text]) -> LossRule {
  usage = "expected: lose N% [from DEVICE] [to DEVICE] [between TIME and TIME]"
  digits = words.first()?.strip_suffix("%") else fail problem(usage)
  percent = read_percent(digits) else fail problem("a loss is a whole number from 0% to 100%")
  var rule = LossRule { percent }, rest = words[1..]
  if rest is ["from", name, ..] {
    rule.sender = @address(name)
    rest = rest[2..]
  }

  if rest is ["to", name, ..] {
    rule.receiver = @address(name)
    rest = rest[2..]
  }

  match rest {
    [] => {}
    ["between", start, "and", end] => rule.period = read_period(start, end)
    else => fail problem(usage)
  }

  rule
}

fn Parser.read_end(edit self, words: [Text]) {
  [word] = words else fail problem("expected: end TIME")
  if @end is not none { fail problem("the end is given twice") }
  @end = read_time(word)
}

fn Parser.latest_device(self) -> Address {
  Size.of(@members.size - 1) else fail problem("this belongs below a device line")
}

fn Parser.address(self, name: Str) -> Address {
  @members.find_where(member => member.name == name)
    else fail problem("no device above is named {name}")
}

fn Parser.network(self, name: Str) -> NetworkId {
  @networks.find_where(network => network == name)
    else fail problem("no device above is on a network named {name}")
}

fn read_percent(digits: Str) -> Percent? { Percent.of(try digits.parse_digits(10)) }

fn read_time(word: Str) -> Time {
  length = time.parse_duration(word) else fail problem("{word} isn't a time, such as 1.5s or 2m30s")
  if length < 0s or length % 1ms != 0s {
    fail problem("a time is a whole number of milliseconds, and isn't negative")
  }

  length
}

fn read_period(first: Str, second: Str) -> (Time, Time) {
  start = read_time(first)
  end = read_time(second)
  if end <= start { fail problem("the period has to end after it starts") }
  (start, end)
}

fn Parser.finish(self) -> Scenario {
  end = @end else fail Mistake { line: none, message: "there's no end line, such as: end 5m" }
  in_order = @steps.sorted_by(((_, step)) => step.at)
  @check_steps(in_order, end)
  steps = in_order.map(((_, step)) => step)
  Scenario { networks: @networks, members: @members, steps, losses: @losses, end }
}

// Plays the steps through, to check that each one can happen at its time.
fn Parser.check_steps(self, in_order: [(Int, Step)], end: Time) {
  var is_on = @members.map(member => member.starts_on)
  for (line, step) in in_order {
    @check_step(step, is_on, end) catch e { fail Mistake { line, message: e.message } }
    switch_power(step.action, edit is_on)
  }
}

fn Parser.check_step(self, step: Step, is_on: [Bool], end: Time) {
  if step.at >= end { fail problem("this isn't before the end") }
  match step.action {
    :plug_in(address) => if is_on[address] {
      fail problem("{@members[address].name} is already on by then")
    }
    :unplug(address) | :shut_down(address) => if not is_on[address] {
      fail problem("{@members[address].name} is already off by then")
    }
    :rescan(address) => {
      member = @members[address]
      if member.setup.picker_kinds.is_empty() { fail problem("{member.name} has no picker") }
      if not is_on[address] { fail problem("{member.name} is off by then") }
    }
    :join(_, _) => {}
  }
}

fn switch_power(action: Action, edit is_on: [Bool]) {
  match action {
    :plug_in(address) => is_on[address] = true
    :unplug(address) | :shut_down(address) => is_on[address] = false
    :rescan(_) | :join(_, _) => {}
  }
}
