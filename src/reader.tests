// Works out a study, or a last list of pickers, from the timelines of ordinary reports, slowly, as
// a person would. It's written from the rules in NOTES.md, and calls none of the code that
// measures.
import ./scenario { Scenario }

// A name as a report gives it. That identifies a service only if its device's other services of the
// kind never use the same one.
data Named { device: Text, kind: Text, name: Text }

// The home, once all of an instant's lines have been read. Times are in milliseconds.
data Scene {
  at: Int = 0,
  powered: Set<Text>,
  networks: Map<Text, Text>,  // each device's, which is renamed by a join
  in_use: List<Named> = [],
  shown: List<(Text, Named)> = [],  // each with the picker's device
  // What happened in this instant, and to which devices.
  started: Set<Text> = Set(),
  stopped: Set<Text> = Set(),
  expired: List<(Text, Named)> = [],
}

const never_ms = Int.max_value()

fn Scene.join(edit self, scenario: Scenario, first: Str, second: Str) {
  [kept, merged] = [first, second].map(network => {
    member = scenario.members.first_where(member => scenario.networks[member.network] == network)
      else panic("a network has a device")
    @networks[member.name]
  }) else panic("there are two")

  if kept == merged { return }
  for device in @networks.keys() {
    if @networks[device] != kept and @networks[device] != merged { continue }
    @networks[device] = kept
    if @powered.has(device) { @started.add(device) }
  }
}

fn Scene.read_row(edit self, scenario: Scenario, words: [Str], name: Str) {
  device = words[0]
  match words[1..] {
    ["is", "plugged", "in"] => {
      @powered.add(device)
      @started.add(device)
    }
    ["is", "unplugged"] | ["shuts", "down"] => {
      _ = @powered.swap_remove(device)
      @stopped.add(device)
      @in_use.retain(named => named.device != device)
    }
    ["rescans"] => @started.add(device)
    [first, "and", second, "are", "joined"] => @join(scenario, first, second)
    ["offers", kind] => @in_use.push(Named { device, kind, name })
    ["renames", kind] => @in_use.retain(named => named != Named { device, kind, name })
    [kind, "picker", "shows", ..] =>
      @shown.retain(((viewer, named)) => viewer != device or named.kind != kind)
    else => panic("that's every kind of row")
  }
}

fn read_scenes(scenario: Scenario, report: Str) -> List<Scene> {
  powered = Set.of(scenario.members.filter(member => member.starts_on).map(member => member.name))
  networks = Map.of(scenario.members, member => (member.name, scenario.networks[member.network]))
  var scenes = List<Scene>(), scene = Scene { powered, networks, started: powered }
  var row = List<Str>()
  for line in report.cut_text("\n\n").0.lines()[1..] {
    parts = line.split('"').list()
    words = parts[0].words().list()
    name = parts.get(1) else ""
    if words.first()?.replace(".", "").strip_suffix("s")?.to_int() is some(at) {
      if at != scene.at {
        scenes.push(scene)
        scene = Scene { ..scene, at, started: Set(), stopped: Set(), expired: [] }
      }

      row = copy words[1..]
      scene.read_row(scenario, row, name)
    } else {
      rest = parts[2].words().list()
      entry: (Text, Named) = (row[0], Named { device: rest[1], kind: row[1], name })
      if words is not ["-"] { scene.shown.push(entry) }
      if rest is [_, _, "has", "expired"] { scene.expired.push(entry) }
    }
  }

  scenes + [scene]
}

// The report's last list, as its timeline says that it should be.
pub fn expected_last_list(scenario: Scenario, report: Str) -> Text {
  scene = read_scenes(scenario, report).last() else panic("there's one for 0s")
  var text = ""
  for member in scenario.members {
    for kind in member.setup.picker_kinds {
      entries = scene.entries(member.name, kind)
      count = if entries.is_empty() {
        "nothing"
      } else {
        entries.size.with_noun("service", "services")
      }

      text.add("\n  {member.name}'s {kind} picker shows {count}")
      for entry in entries { text.add("\n    \"{entry.name}\" on {entry.device}") }
    }
  }

  "Pickers at {time_text(scenario.end.ms())}{if text.is_empty() { ": none" } else { text }}"
}

fn Scene.entries(self, device: Str, kind: Str) -> List<Named> {
  @shown.filter(((viewer, named)) => viewer == device and named.kind == kind).map(pair => pair.1)
}

fn Scene.is_missing(self, scenario: Scenario, device: Str, kind: Str) -> Bool {
  good = @entries(device, kind).filter(entry => @in_use.has(entry))
  scenario.members.any(member => {
    @powered.has(member.name)
      and @networks[member.name] == @networks[device]
      and good.count(entry => entry.device == member.name)
        < member.setup.services.count(service => service.kind == kind)
  })
}

// One run's rows for one picker, each with its label.
fn picker_rows(scenario: Scenario, scenes: [Scene], device: Str, kind: Str) -> List<(Text, Int)> {
  var rows = List<(Text, Int)>()
  var missing = 0, stale = 0, doubled = 0, wrong = 0, drop_outs = 0
  for index, scene in scenes {
    if not scene.powered.has(device) { continue }
    if scene.started.has(device) {
      last = scenes[index..].first_where(later => {
        (later.at > scene.at and later.stopped.has(device))
          or not later.is_missing(scenario, device, kind)
      })

      took = if last is some(end) and (end.at == scene.at or not end.stopped.has(device)) {
        end.at - scene.at
      } else {
        never_ms
      }

      rows.push(("fill from {time_text(scene.at)}", took))
    }

    length = (scenes.get(index + 1)?.at else scenario.end.ms()) - scene.at
    entries = scene.entries(device, kind)
    names = entries.map(entry => entry.name.lower_ascii())  // The homes keep to plain names.
    is_missing = scene.is_missing(scenario, device, kind)
    is_stale = not entries.all(entry => scene.in_use.has(entry))
    is_doubled = names.any(name => names.count(other => other == name) > 1)
    if is_missing { missing += length }
    if is_stale { stale += length }
    if is_doubled { doubled += length }
    if is_missing or is_stale or is_doubled { wrong += length }
    drop_outs += scene.expired.count(((viewer, named)) => {
      viewer == device and named.kind == kind and scene.in_use.has(named)
    })
  }

  rows.extend([("missing", missing), ("stale", stale), ("doubled", doubled), ("wrong", wrong)])
  rows + [("drop-outs", drop_outs)]
}

fn time_text(ms: Int) -> Text {
  if ms == never_ms { "never" } else { "{ms / 1000}.{(ms % 1000).zero_pad(3)}s" }
}

pub fn number_after(label: Str, text: Str) -> Int {
  (_, some(rest)) = text.cut_text(label) else panic("the text has that label")
  rest.words().first()?.to_int() else panic("a number follows it")
}

const traffic_labels: List<Text> = ["packets sent", "answers sent", "answers saved"]

fn table_lines(title: Str, runs: [List<(Text, Int)>], first_seed: Int) -> List<Text> {
  var lines: List<Text> = ["", "{title} median p95 max seed"]
  for at, (label, _) in runs[0] {
    values = runs.map(rows => rows[at].1)
    is_count = label == "drop-outs" or traffic_labels.has(label)
    cells = [50, 95, 100].map(percent => {
      // The least value that this share of the runs don't exceed.
      least = values
          .filter(value => 100 * values.count(other => other <= value) >= percent * values.size)
          .min()
        else panic("the largest will do")
      if is_count { "{least}" } else { time_text(least) }
    })

    worst = values.find_where(value => values.all(other => other <= value))
      else panic("one is the largest")
    lines.push("{label} {cells.join(" ")} {first_seed + worst}")
  }

  lines
}

// The study's lines, with one space between words. The reports are of consecutive seeds.
pub fn expected_study(scenario: Scenario, reports: [Text], first_seed: Int) -> List<Text> {
  var lines: List<Text> = ["Seeds {first_seed} to {first_seed + (reports.size - 1)}"]
  runs = reports.map(report => {
    read_scenes(scenario, report).filter(scene => scene.at < scenario.end.ms())
  })

  for member in scenario.members {
    for kind in member.setup.picker_kinds {
      rows = runs.map(scenes => picker_rows(scenario, scenes, member.name, kind))
      lines.append(table_lines("{member.name}'s {kind} picker", rows, first_seed))
    }
  }

  traffic = reports.map(report => traffic_labels.map(label => (label, number_after(label, report))))
  lines + table_lines("Traffic", traffic, first_seed)
}
