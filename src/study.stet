// Runs a scenario with many seeds, and words what its pickers and its traffic came to.
import unicode
import ./gauge { Gauge }
import ./meter { Meter }
import ./scenario { Scenario }
import ./simulation { Simulation }
import ./summary { Summary }
import ./wording { seconds }

pub type RunCount = Int where 1 <= it <= 10_000, "it has to be from 1 to 10000"

// What one run gave for one row.
type Figure = count(Int) | time(Duration) | never_ended

// A row has either counts or times, and `never` ranks above any time.
fn Figure.rank(self) -> (Bool, Int) {
  match self {
    :count(count) => (false, count)
    :time(time) => (false, time.ms())
    :never_ended => (true, 0)
  }
}

fn Figure.describe(self) -> Text {
  match self {
    :count(count) => "{count}"
    :time(time) => seconds(time)
    :never_ended => "never"
  }
}

// `max_run` is the first run that gave `max`, counted from 0.
data Spread { median: Figure, p95: Figure, max: Figure, max_run: Size }

fn spread(figures: [Figure]) -> Spread {
  require not figures.is_empty()
  claim figures[result.max_run] == result.max
  claim every run, figure in figures {
    figure.rank() <= result.max.rank() and (run >= result.max_run or figure != result.max)
  }

  sorted = figures.sorted_by(figure => figure.rank())
  max = sorted[sorted.size - 1]
  Spread {
    median: sorted[(sorted.size * 50).ceil_div(100) - 1],
    p95: sorted[(sorted.size * 95).ceil_div(100) - 1],
    max,
    max_run: figures.find(max) else panic("it's one of them"),
  }
}

// Each row has a figure for each run. Every run has the same rows, since only the scenario's steps
// start fills.
type Table { title: Text, rows: Map<Text, List<Figure>> = Map() }

fn Table.add(edit self, label: Str, figure: Figure) { @rows.get_or_insert(label, []).push(figure) }

fn Table.add_picker(edit self, gauge: Gauge) {
  for fill in gauge.score.fills() {
    figure: Figure = if fill.took is some(took) { :time(took) } else { :never_ended }
    @add("fill from {seconds(fill.from)}", figure)
  }

  @add("missing", :time(gauge.score.missing))
  @add("stale", :time(gauge.score.stale))
  @add("doubled", :time(gauge.score.doubled))
  @add("wrong", :time(gauge.score.wrong))
  @add("drop-outs", :count(gauge.drop_outs))
}

fn Table.add_traffic(edit self, summary: Summary) {
  @add("packets sent", :count(summary.packets_sent))
  @add("answers sent", :count(summary.answers_sent))
  @add("answers saved", :count(summary.answers_saved()))
}

fn Table.describe(self, first_seed: Int) -> Text {
  var lines: List<List<Text>> = [[@title, "median", "p95", "max", "seed"]]
  for label, figures in @rows {
    Spread { median, p95, max, max_run } = spread(figures)
    seed = first_seed + max_run
    lines.push(["  {label}", median.describe(), p95.describe(), max.describe(), "{seed}"])
  }

  unicode.format_table(lines, [:left, :right, :right, :right, :right])
}

// Each run starts afresh, from just what its ordinary report would be given.
fn measure(scenario: Scenario, seed: Int, answers_all: Bool) -> (List<Gauge>, Summary) {
  var simulation = Simulation(scenario, seed, answers_all)
  var meter = Meter(simulation), summary = Summary {}
  while simulation.advance() is some(instant) {
    meter.watch(instant, simulation)
    summary.add(instant)
  }

  (meter.finish(scenario.end), summary)
}

// Returns none if it's out of range.
pub fn last_seed(first_seed: Int, run_count: RunCount) -> Int? {
  first_seed.checked_add(run_count - 1)
}

// With no ports, the study can depend only on its arguments.
pub fn run(scenario: Scenario, first_seed: Int, run_count: RunCount, answers_all: Bool) -> Text
    uses nothing {
  last = last_seed(first_seed, run_count) else panic("the options have been checked")
  var pickers = scenario.members.flat_map(member => {
    member.setup.picker_kinds.map(kind => Table { title: "{member.name}'s {kind} picker" })
  })

  var traffic = Table { title: "Traffic" }
  for seed in first_seed..=last {
    (gauges, summary) = measure(scenario, seed, answers_all)
    for at, gauge in gauges { pickers[at].add_picker(gauge) }
    traffic.add_traffic(summary)
  }

  var text = "Seeds {first_seed} to {last}\n"
  for picker in pickers { text.add("\n{picker.describe(first_seed)}") }
  text + "\n{traffic.describe(first_seed)}"
}
