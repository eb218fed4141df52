// Words the events of a run, for the first part of the report.
import unicode
import ./device { Act, count_saved }
import ./network { Delivery }
import ./packet { Packet, Record }
import ./scenario { Action, Scenario }
import ./service { Address, Time }
import ./simulation { Instant, PickerChange, looks_the_same }
import ./wording { count_services, describe_entry, label, seconds }

pub type Timeline {
  scenario: Scenario,
  shows_packets: Bool,
  name_width: Int,  // of the column that says which device an event is about
}

pub fn Timeline.new(scenario: Scenario, shows_packets: Bool) -> Timeline {
  name_width = scenario.members.map(member => unicode.display_width(member.name)).max() else 0
  Timeline { scenario, shows_packets, name_width }
}

pub fn Timeline.describe(self, instant: Instant) -> Text {
  var text = ""
  for event in instant.events {
    row = match event {
      :step(action) => @describe_step(action)
      :act(address, act) => (@name(address), @describe_act(address, act) else continue)
      :picker(change) => (@name(change.device), @describe_change(change, instant.now))
      :arrival(delivery) if @shows_packets => (@name(delivery.sender), @describe_delivery(delivery))
      :arrival(_) => continue
    }

    text.add(@format_row(instant.now, row.0, row.1))
  }

  text
}

// Later lines of `what` are indented to match its first.
fn Timeline.format_row(self, now: Time, who: Str, what: Str) -> Text {
  start = "{seconds(now).pad_start(10)}  {unicode.pad_end(who, @name_width)}  "
  indent = " ".repeat(unicode.display_width(start))
  "{start}{what.replace("\n", "\n{indent}")}\n"
}

fn Timeline.name(self, address: Address) -> Text { @scenario.members[address].name }

fn Timeline.describe_step(self, action: Action) -> (Text, Text) {
  match action {
    :plug_in(address) => (@name(address), "is plugged in")
    :unplug(address) => (@name(address), "is unplugged")
    :shut_down(address) => (@name(address), "shuts down")
    :rescan(address) => (@name(address), "rescans")
    :join(first, second) => {
      ("", "networks {@scenario.networks[first]} and {@scenario.networks[second]} are joined")
    }
  }
}

fn Timeline.describe_act(self, address: Address, act: Act) -> Text? {
  match act {
    :take_name(service) => "offers {label(service)}"
    :rename(renaming) => {
      winner = @name(renaming.winner)
      "renames {label(renaming.given_up)} to \"{renaming.new_name}\", yielding to {winner}"
    }
    :withhold(reason, withheld) if @shows_packets => {
      count = count_saved(address, withheld)
      if count == 0 { return none }
      "withholds {count.with_noun("answer", "answers")}: {reason.explanation}"
    }
    :withhold(_, _) | :send(_) => none  // A packet is shown when it arrives.
  }
}

// Lists all that the picker shows now, marks what's new, and adds what has just gone.
fn Timeline.describe_change(self, change: PickerChange, now: Time) -> Text {
  var text = "{change.kind} picker shows {count_services(change.after.size)}"
  for entry in change.after {
    mark = if change.before.any(other => looks_the_same(entry, other)) { " " } else { "+" }
    text.add("\n  {mark} {describe_entry(entry, @scenario)}")
  }

  for entry in change.before {
    if change.after.any(other => looks_the_same(entry, other)) { continue }
    remark = if entry.expires <= now { "has expired" } else { "is gone" }
    text.add("\n  - {describe_entry(entry, @scenario)} {remark}")
  }

  text
}

fn Timeline.describe_delivery(self, delivery: Delivery) -> Text {
  text = @describe_packet(delivery.packet)
  if delivery.missed_by.is_empty() { return text }
  "{text}\n  missed by {delivery.missed_by.map(address => @name(address)).join(", ")}"
}

fn Timeline.describe_packet(self, packet: Packet) -> Text {
  match packet {
    :probe(service) => "probes for {label(service)}"
    :announcement(service) => "announces {label(service)} for {seconds(service.lifetime)}"
    :goodbye(service) => "says goodbye for {label(service)}"
    :query(query) => "asks for {query.kind}{@list_records("knows ", query.known.values())}"
    :reply(records) => "replies{@list_records("", records)}"
  }
}

fn Timeline.list_records(self, prefix: Str, records: [Record]) -> Text {
  var text = ""
  for record in records {
    host = @name(record.service.id.device)
    text.add("\n  {prefix}{label(record.service)} on {host}, {seconds(record.left)} left")
  }

  text
}
