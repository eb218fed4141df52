// Adds up a run, for the last part of the report.
import unicode
import ./device { Act, Renaming, count_saved }
import ./service { Address, Time }
import ./simulation { Instant, Simulation }
import ./wording { count_services, describe_entry, label, seconds }

pub data Summary {
  renamings: List<(Time, Renaming)> = [],
  answers_sent: Int = 0,  // records in replies, and so not announcements
  saved_by_asker: Int = 0,
  saved_by_reply: Int = 0,
  packets_sent: Int = 0,
  packets_missed: Int = 0,  // once for each device that missed one
}

pub fn Summary.add(edit self, instant: Instant) {
  for event in instant.events {
    match event {
      :act(address, act) => @add_act(address, act, instant.now)
      :arrival(delivery) => @packets_missed += delivery.missed_by.size
      :step(_) | :picker(_) => {}
    }
  }
}

fn Summary.add_act(edit self, address: Address, act: Act, now: Time) {
  match act {
    :send(packet) => {
      @packets_sent += 1
      if packet is :reply(records) { @answers_sent += records.size }
    }
    :rename(renaming) => @renamings.push((now, renaming))
    :withhold(:asker_knows, withheld) => @saved_by_asker += count_saved(address, withheld)
    :withhold(:other_reply, withheld) => @saved_by_reply += count_saved(address, withheld)
    :take_name(_) => {}
  }
}

pub fn Summary.answers_saved(self) -> Int { @saved_by_asker + @saved_by_reply }

// Call this once the simulation has ended.
pub fn Summary.describe(self, simulation: Simulation) -> Text {
  [
    section("Pickers at {seconds(simulation.scenario.end)}", picker_lines(simulation)),
    section("Renamings", @renaming_lines(simulation)),
    section("Clashes not yet settled", clash_lines(simulation)),
    section("Traffic", @traffic_lines()),
  ].join("")
}

fn section(title: Str, lines: [Text]) -> Text {
  if lines.is_empty() { return "\n{title}: none\n" }
  "\n{title}\n  {lines.join("\n  ")}\n"
}

fn picker_lines(simulation: Simulation) -> List<Text> {
  scenario = simulation.scenario
  var lines = List<Text>()
  for address, member in scenario.members {
    for index, kind in member.setup.picker_kinds {
      entries = simulation.picker_contents(address, index, scenario.end)
      lines.push("{member.name}'s {kind} picker shows {count_services(entries.size)}")
      for entry in entries { lines.push("  {describe_entry(entry, scenario)}") }
    }
  }

  lines
}

fn Summary.renaming_lines(self, simulation: Simulation) -> List<Text> {
  rows = @renamings.map(((at, renaming)) => {
    device = simulation.scenario.members[renaming.given_up.id.device].name
    row: List<Text> = [seconds(at), device, "{label(renaming.given_up)} to \"{renaming.new_name}\""]
    row
  })

  table_lines(rows, [:right])
}

fn clash_lines(simulation: Simulation) -> List<Text> {
  members = simulation.scenario.members
  simulation.open_clashes().map(((first, second)) => {
    "{members[first.id.device].name} and {members[second.id.device].name} both offer {label(first)}"
  })
}

fn Summary.traffic_lines(self) -> List<Text> {
  rows: List<List<Text>> = [
    ["packets sent", "{@packets_sent}"],
    ["misses by a receiver", "{@packets_missed}"],
    ["answers sent", "{@answers_sent}"],
    ["answers saved", "{@answers_saved()}"],
    ["  by the asker's copy", "{@saved_by_asker}"],
    ["  by another reply", "{@saved_by_reply}"],
  ]
  table_lines(rows, [:left, :right])
}

fn table_lines(rows: [List<Text>], alignments: [unicode.Align]) -> List<Text> {
  unicode.format_table(rows, alignments).lines().map(line => "{line}")
}
