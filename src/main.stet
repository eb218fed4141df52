// The command: it reads a scenario, runs it, and prints the report as the run goes, or a study of
// many runs.
import cli
import io
import system
import ./parser { Mistake }
import ./scenario { Scenario }
import ./simulation { Simulation }
import ./study { RunCount }
import ./summary { Summary }
import ./timeline { Timeline }

// Simulates televisions and speakers that find each other's services on a home network.
data Options {
  scenario: cli.FileOrDash,
  seed: Int = 1,     // chooses the random waits and the lost packets
  packets: Bool,     // also show every packet, and every answer that's saved
  answer_all: Bool,  // withhold no answers, for comparison
  runs: RunCount?,   // print a study of N runs, with the seeds from --seed up
}
  where runs is none or not packets, "--packets can't be used with --runs",
    runs is not some(count) or study.last_seed(seed, count) is not none,
    "the last seed that --seed and --runs give is out of range"

Options is cli.Cli {
  scenario as "SCENARIO", seed as "--seed N", runs as "--runs N"
}

fn read_scenario(file: cli.FileOrDash) -> Scenario {
  reader = io.reader_or_stdin(file.path())
  text = reader.read_all().into_text() else fail Mistake { line: none, message: "it isn't UTF-8" }
  parser.parse(text)
}

// With no ports, the report can depend only on the scenario and the options.
fn print_report(scenario: Scenario, options: Options, add: fn([u8]) fails io.Error) uses nothing {
  if options.runs is some(count) {
    add(study.run(scenario, options.seed, count, options.answer_all))
    return
  }

  var simulation = Simulation(scenario, options.seed, options.answer_all), summary = Summary {}
  timeline = Timeline(scenario, options.packets)
  add("Timeline\n")
  while simulation.advance() is some(instant) {
    add(timeline.describe(instant))
    summary.add(instant)
  }

  add(timeline.describe(simulation.finish()))
  add(summary.describe(simulation))
}

fn main() -> u8 {
  options = cli.read<Options>("livingroom") catch e { return cli.report(e) }
  scenario = read_scenario(options.scenario) catch e {
    return match e {
      io.Error(error) => io.report(2, "livingroom: {error}")
      Mistake(mistake) => {
        place = if mistake.line is some(line) { "line {line}" } else { "the scenario" }
        io.report(1, "livingroom: {system.unquoted_line("{place}: {mistake.message}")}")
      }
    }
  }

  io.with_stdout(add => print_report(scenario, options, add)) catch e {
    return io.report(101, "livingroom: the report is incomplete: {e}")
  }

  0
}
