// These tests run the real main on a simulated machine.
import server/scenarios { CommandResult, run_command }
import ./homes
import ./reader { expected_last_list, expected_study, number_after }
import ./samples { FewDevices, tv_and_phone }
import ./wording { seconds }

// NAME.scenario is a home, and NAME.txt beside it is what the command prints for that.
const golden_files = embed "golden/"

fn golden(file_name: Str) -> Text {
  (_, contents) =
    golden_files.first_where(file => file.0 == file_name) else panic("it's in golden/")
  contents.utf8_lossy()
}

fn with_tool(scene: fn()) {
  scenarios.run(main, autostart: false, files: [("newcomer", golden("newcomer.scenario"))], scene)
}

fn expect_golden(name: Str, options: Str = "") {
  with_tool(() => {
    expect run_command("- {options}", input: golden("{name}.scenario"))
      == CommandResult { stdout: golden("{name}.txt") }
  })
}

// ## Examples

const readme: Str = embed "../README.md"
const lounge_example: Str = embed "../examples/lounge.txt"
const two_floors_example: Str = embed "../examples/two-floors.txt"

// Whether this text is one whole indented block of README.md.
fn readme_shows(text: Str) -> Bool {
  indented = text.lines().map(line => if line.is_empty() { "" } else { "    {line}" })
  readme.contains(":\n\n{indented.join("\n")}\n\n")
}

test "README.md shows examples/lounge.txt, and just what's printed for it" with scenarios {
  expect readme_shows(lounge_example)
  with_tool(() => {
    expect readme_shows(run_command("-", input: lounge_example).stdout)
  })
}

test "README.md shows just what a study of examples/lounge.txt prints" with scenarios {
  set_time_limit(120s)
  with_tool(() => {
    expect readme_shows(run_command("- --runs 1000", input: lounge_example).stdout)
  })
}

test "in examples/two-floors.txt, both pickers end up with both televisions" with scenarios {
  with_tool(() => {
    expect run_command("- --seed 7 --packets", input: two_floors_example).stdout.contains("""
      Pickers at 300.000s
        phone's cast picker shows 2 services
          "TV" on lounge-tv
          "TV (2)" on loft-tv
        tablet's cast picker shows 2 services
          "TV" on lounge-tv
          "TV (2)" on loft-tv
      """)
  })
}

// ## Reports

test "the report shows pickers over time, renamings and the answers saved" with scenarios {
  expected = CommandResult { stdout: golden("newcomer.txt") }
  with_tool(() => {
    expect run_command("newcomer") == expected
    expect run_command("-", input: golden("newcomer.scenario")) == expected
  })
}

test "--packets adds the packets, who missed them, and the withheld answers" with scenarios {
  with_tool(() => {
    report = run_command("newcomer --packets").stdout
    expect report.contains(`tv      probes for cast "Living Room"`)
    expect report.contains("missed by phone")
    expect report.contains(`knows cast "Living Room" on tv, `)
    expect report.contains("withholds 1 answer: the asker's copy had enough lifetime left")
    expect report.contains(`new-tv  says goodbye for cast "living room (2)"`)
  })
}

test "the summary lists what pickers show at the end, and clashes that nobody has heard"
    with scenarios {
  input = """
    device a on lounge
      offers cast TV for 1m
      offers audio Radio for 1m
      browses audio
    device b on loft
      offers cast TV for 1m
    at 5s join lounge loft
    end 10s
    """
  with_tool(() => {
    report = run_command("-", input: input).stdout
    expect report.contains("\n  a's audio picker shows 1 service\n    \"Radio\" on a\n")
    expect report.contains("\nRenamings: none\n")
    expect report.contains("\nClashes not yet settled\n  a and b both offer cast \"TV\"\n")
  })
}

test "each picker and each record is shown with its own service, device and lifetime"
    with scenarios {
  input = """
    device phone on n unplugged
      browses cast
      browses audio
    device tv on n
      offers cast TV for 1m
    device radio on n
      offers audio Radio for 1m
    device hub on n
      relays
    at 10s plug phone
    end 12s
    """
  with_tool(() => {
    report = run_command("- --packets", input: input).stdout
    expect report.contains("""
      Pickers at 12.000s
        phone's cast picker shows 1 service
          "TV" on tv
        phone's audio picker shows 1 service
          "Radio" on radio
      """)

    // The lifetime that's left is a minute, less the time since the announcement.
    expect report.contains(` 1.860s  tv     announces cast "TV" for 60.000s`)
    indent = " ".repeat(21)
    expect report.contains("10.063s  hub    replies\n{indent}cast \"TV\" on tv, 51.797s left")
    expect report.contains(
      "11.052s  phone  asks for cast\n{indent}knows cast \"TV\" on tv, 50.808s"
    )
  })
}

test "a service that was renewed and then shut down isn't said to have expired" with scenarios {
  with_tool(() => {
    report = run_command("-", input: "{tv_and_phone}\nat 1m shutdown tv\nend 2m").stdout
    expect report.contains(`- "TV" on tv is gone`) and not report.contains("has expired")
  })
}

test "a seed repeats its run, and another seed gives another" with scenarios {
  with_tool(() => {
    report = run_command("newcomer --packets --seed 7").stdout
    expect run_command("newcomer --packets --seed 7").stdout == report
    expect run_command("newcomer --packets --seed 8").stdout != report
  })
}

test "the withheld answers in --packets add up to the totals" (seed: Int) with scenarios {
  set_time_limit(120s)
  with_tool(() => {
    report = run_command("- --packets", input: homes.random_home(:quick, seed)).stdout
    for reason in ["the asker's copy", "another reply"] {
      lines = report.lines().filter(line => line.contains(": {reason} had enough"))
      counts = lines.map(line => number_after("withholds ", line))
      expect not counts.has(0) and counts.sum() == number_after("by {reason}", report)
    }
  })
}

test "a file may have a byte-order mark, CR LF, comments and wide characters" with scenarios {
  den = "\u{feff}" + golden("wide-name.scenario").replace("\n", "\r\n")
  scenarios.run(main, autostart: false, files: [("homes/den.txt", den)], () => {
    expect run_command("homes/den.txt") == CommandResult { stdout: golden("wide-name.txt") }
  })
}

// ## Names and goodbyes

test "a picker's next query settles a clash between two services that it lists" with scenarios {
  expect_golden("listed-rivals")
}

test "a listed rival that has gone draws announcements, but takes no name" with scenarios {
  expect_golden("listed-rival-gone")
}

test "a clash between joined networks stays open while no picker of its kind asks" with scenarios {
  expect_golden("open-clash")
}

test "a picker's query settles a clash after a join, and the loser says goodbye just once"
    with scenarios {
  expect_golden("join-clash", "--packets")
}

test "a device's two services of one name each get a number, and keep it through a restart"
    with scenarios {
  expect_golden("twin-services")
}

test "names clash whatever their spaces, their apostrophes or their kind of i" with scenarios {
  expect_golden("look-alikes")
}

test "three rivals can all give up a name if the winner restarts, and each gets its own"
    with scenarios {
  expect_golden("name-left-to-nobody", "--seed 872")
}

test "a television that's shut down while it probes after a restart goes at once" with scenarios {
  expect_golden("goodbye-probing")
}

test "a goodbye outlasts restarts and a renaming, is said once, and spares the new owner"
    with scenarios {
  expect_golden("goodbye-renamed", "--packets")
}

// ## Relays and saved answers

test "answers that a relay makes needless are counted as saved by another reply" with scenarios {
  input = """
    device tv on lounge
      offers cast TV for 1m
    device speaker on lounge
      offers cast Speaker for 1m
    device hub on lounge
      relays
    device phone on lounge unplugged
      browses cast
    at 5s plug phone
    end 6s
    """
  with_tool(() => {
    // Each service sends five packets to get its name, and then come one query and one reply.
    expect run_command("-", input: input).stdout.ends_with("""
      Traffic
        packets sent           12
        misses by a receiver    0
        answers sent            2
        answers saved           2
          by the asker's copy   0
          by another reply      2

      """)
  })
}

test "a relay that sends nothing adds nothing to the answers saved" with scenarios {
  expect_golden("idle-relay")
}

test "what a relay spares the devices is counted, but not what it holds back itself"
    with scenarios {
  expect_golden("relay-answers-two")
}

test "a relay's answer for an unplugged device counts as sent, and none as saved" with scenarios {
  expect_golden("relay-answers-alone")
}

// The pickers hear every announcement, so the relays never have anything to say.
test "any number of idle relays leave the whole report as it was" (
  seed: Int,
  tv_count: FewDevices,
  relay_count: FewDevices,
) with scenarios {
  var home = "end 5m\ndevice phone on n\nbrowses cast\n", relays = ""
  for at in 0..tv_count { home.add("device tv{at} on n\noffers cast TV{at} for 75m\n") }
  for at in 0..relay_count { relays.add("device hub{at} on n\nrelays\n") }
  with_tool(() => {
    command = "- --packets --seed={seed}"
    expect run_command(command, input: home + relays) == run_command(command, input: home)
  })
}

test "a relay's own services count as anyone's do" with scenarios {
  input = "{tv_and_phone}\ndevice hub on lounge\nrelays\noffers cast Hub for 20s\nend 2s"
  with_tool(() => {
    report = run_command("- --packets", input: input).stdout
    expect report.contains("tv     withholds 1 answer:")
    expect report.contains("hub    withholds 1 answer:")
    expect number_after("answers saved", report) == 2
  })
}

test "a picker that never hears the relay fills on its second query" with scenarios {
  expect_golden("unheard-relay")
}

test "another asker's query doesn't use up a picker's second chance" with scenarios {
  expect_golden("unheard-relay-two-askers")
}

test "a device leaves one answer to a relay that isn't heard, and gives the next itself"
    with scenarios {
  expect_golden("second-chance", "--packets")
}

test "with --answer-all, the only saving is a reply that serves two askers" with scenarios {
  expect_golden("answer-all", "--answer-all --packets")
}

// ## Rescans

test "a rescan clears a replaced television from that device's picker alone" with scenarios {
  expect_golden("rescan-replaced")
}

test "a rescan asks at once, and finds what a join has brought" with scenarios {
  expect_golden("rescan-join", "--packets")
}

test "a rescan empties each of a device's pickers, and its own service comes back" with scenarios {
  expect_golden("rescan-two-pickers")
}

test "after a rescan, a relay brings back what was unplugged, but not what said goodbye"
    with scenarios {
  expect_golden("rescan-relay")
}

test "a rescan whose queries are lost leaves the picker empty until one gets through"
    with scenarios {
  expect_golden("rescan-lost")
}

// ## Studies

test "a study of one run has that run's figures" with scenarios {
  expect_golden("study-one-run", "--runs 1")
}

test "a study gives each row's median, p95 and max, and the seed of the max" with scenarios {
  expect_golden("study-join", "--runs 30 --seed 41")
}

test "a study shows a fill that never ends, and a drop-out" with scenarios {
  expect_golden("study-never", "--runs 4")
}

test "a study has a table for each picker, even one that never has power" with scenarios {
  expect_golden("study-pickers", "--runs 2 --seed 7")
}

test "a study can answer all" with scenarios {
  expect_golden("study-answer-all", "--runs 20 --answer-all")
}

test "a study has a fill for a rescan, and no drop-out" with scenarios {
  expect_golden("study-rescan", "--runs 20")
}

test "a study counts names that differ by an apostrophe or an i as doubled" with scenarios {
  expect_golden("study-look-alikes", "--runs 3")
}

const idle_home = "device tv on home\nend 1s\n"

test "a study can have 10000 runs, and reach either end of the seeds" with scenarios {
  (first, count, last) = each(
    (1, 10_000, 10_000),
    (Int.max_value() - 1, 2, Int.max_value()),
    (Int.min_value(), 2, Int.min_value() + 1),
  )
  with_tool(() => {
    outcome = run_command("- --runs {count} --seed={first}", input: idle_home)
    expect outcome.exit_code == 0 and outcome.stdout.ends_with(" {first}\n")
    expect outcome.stdout.starts_with("Seeds {first} to {last}\n\nTraffic ")
  })
}

type FewRuns = Int where 1 <= it <= 4

fn expect_study_to_follow(home: Str, first_seed: i32, run_count: FewRuns, answers_all: Bool) {
  command = if answers_all { "- --answer-all" } else { "-" }
  with_tool(() => {
    ordinary = List.filled_by(run_count, run => {
      run_command("{command} --seed={Int(first_seed) + run}", input: home).stdout
    })

    printed = run_command("{command} --seed={first_seed} --runs {run_count}", input: home).stdout
    expect printed.lines().map(line => line.words().list().join(" "))
      == expected_study(parser.parse(home), ordinary, first_seed)
  })
}

test "every figure in a study follows from the ordinary reports of its seeds" (
  seed: Int,
  first_seed: i32,
  run_count: FewRuns,
  answers_all: Bool,
) with scenarios {
  set_time_limit(120s)
  expect_study_to_follow(homes.random_busy_home(seed), first_seed, run_count, answers_all)
}

test "every figure in a study with rescans follows from the ordinary reports of its seeds" (
  seed: Int,
  first_seed: i32,
  run_count: FewRuns,
  answers_all: Bool,
) with scenarios {
  set_time_limit(120s)
  home = homes.with_rescans(homes.random_busy_home(seed), seed)
  expect_study_to_follow(home, first_seed, run_count, answers_all)
}

// ## The end of a run

test "the summary leaves out a service that expires just as the run ends" with scenarios {
  with_tool(() => {
    report_until = "{tv_and_phone}\nat 5s unplug tv\nend"
    expect run_command("-", input: "{report_until} 1m").stdout
      .contains("21.817s  phone  cast picker shows nothing\n")
    expect run_command("-", input: "{report_until} 21.816s").stdout
      .contains("phone's cast picker shows 1 service\n")
    expect run_command("-", input: "{report_until} 21.817s").stdout
      .contains("phone's cast picker shows nothing\n")
  })
}

test "an entry whose lifetime runs out just at the end is shown to expire" with scenarios {
  expect_golden("expiry-at-end")
}

test "a study stops short of the end, so an expiry there is no drop-out" with scenarios {
  expect_golden("study-expiry-at-end", "--runs 1")
}

fn busy_end_home(seed: Int) -> Text {
  homes.with_busy_end(homes.with_rescans(homes.random_busy_home(seed), seed), seed)
}

test "wherever a run ends, its timeline leaves each picker as the last list shows it" (seed: i32)
    with scenarios {
  set_time_limit(120s)
  home = busy_end_home(seed)
  scenario = parser.parse(home)
  with_tool(() => {
    report = run_command("- --seed={seed}", input: home).stdout
    expect report.split_text("\n\n").get(1) == expected_last_list(scenario, report)

    // Even with its packets, all that the timeline has at the end is entries that expire.
    detailed = run_command("- --packets --seed={seed}", input: home).stdout.cut_text("\n\n").0
    (_, some(at_end)) = detailed.cut_text(" {seconds(scenario.end)}  ") else return
    for line in at_end.lines() {
      is_listed = line.trim_start().starts_with("\"")
      expect line.contains(" picker shows ") or line.ends_with(" has expired") or is_listed
    }
  })
}

test "wherever a run ends, its study stops short of that" (seed: i32) with scenarios {
  set_time_limit(120s)
  expect_study_to_follow(busy_end_home(seed), seed, 1, answers_all: false)
}

// ## Refusals

test "a mistake in the scenario exits with 1, and one in the command with 2" with scenarios {
  with_tool(() => {
    expect run_command("-", input: "end 1m\nat 1s plug tv")
      == CommandResult { exit_code: 1, stderr: "livingroom: line 2: no device above is named tv\n" }
    expect run_command("-", input: "").stderr
      == "livingroom: the scenario: there's no end line, such as: end 5m\n"
    expect run_command("x")
      == CommandResult { exit_code: 2, stderr: "livingroom: \"x\": no such file or folder\n" }
    expect run_command("newcomer --seed x").exit_code == 2
  })
}

test "a file that can't be read exits with 2, and is named" with scenarios {
  stderr = "livingroom: \"missing.txt\": no such file or folder\n"
  with_tool(() => {
    expect run_command("missing.txt") == CommandResult { exit_code: 2, stderr }
  })
}

test "a study's wrong options exit with 2, and are named" with scenarios {
  (options, culprit) = each(
    ("--runs 0", "--runs"),
    ("--runs=-1", "--runs"),
    ("--runs 10001", "--runs"),
    ("--runs 1.5", "--runs"),
    ("--runs 2 --packets", "--packets"),
    ("--runs 2 --seed 9223372036854775807", "--seed"),
  )
  with_tool(() => {
    outcome = run_command("- {options}", input: idle_home)
    expect outcome.exit_code == 2 and outcome.stdout == "" and outcome.stderr.contains(culprit)
  })
}

test "steps are checked in order of time, and a mistake names its own line" with scenarios {
  input =
    "device tv on l\n  browses cast\nat 9s unplug tv\nat 7s rescan tv\nat 8s shutdown tv\nend 10s\n"
  stderr = "livingroom: line 3: tv is already off by then\n"
  with_tool(() => {
    expect run_command("-", input: input) == CommandResult { exit_code: 1, stderr }
  })
}

test "a rescan with no power or no picker is a mistake in its line" with scenarios {
  off =
    "device phone on lounge\n  browses cast\nat 10s unplug phone\nat 10s rescan phone\nend 30s\n"
  no_picker =
    "device tv on lounge\n  offers cast \"Living Room\" for 75m\nat 10s rescan tv\nend 30s\n"
  with_tool(() => {
    expect run_command("-", input: off)
      == CommandResult { exit_code: 1, stderr: "livingroom: line 4: phone is off by then\n" }
    expect run_command("-", input: no_picker)
      == CommandResult { exit_code: 1, stderr: "livingroom: line 3: tv has no picker\n" }
  })
}

test "a line that ends in a backslash is refused for that" with scenarios {
  stderr = "livingroom: line 1: a line can't end in a backslash\n"
  with_tool(() => {
    expect run_command("-", input: "device a on l\\\nend 1s\n")
      == CommandResult { exit_code: 1, stderr }
  })
}

test "a bad escape in a closed quote is refused for that" with scenarios {
  stderr = "livingroom: line 1: a $'...' word has an escape that isn't valid\n"
  with_tool(() => {
    expect run_command("-", input: "device a on $'l\\c'\nend 1s\n")
      == CommandResult { exit_code: 1, stderr }
  })
}
