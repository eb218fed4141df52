// Runs random homes, and some fixed ones, past the auditor in audit/.
import random
import ./audit/auditor { Auditor }
import ./device { Renaming }
import ./homes
import ./parser { parse }
import ./service { Time }
import ./simulation { Simulation }
import ./summary { Summary }

// Returns the run's renamings.
fn audit(home: Str, seed: Int, answers_all: Bool = false) -> List<(Time, Renaming)> {
  scenario = parse(home)
  var simulation = Simulation(scenario, seed, answers_all)
  var auditor = Auditor(scenario, answers_all), summary = Summary {}
  while simulation.advance() is some(instant) {
    auditor.watch(instant)
    summary.add(instant)
  }

  auditor.finish(summary, simulation.open_clashes())
  summary.renamings
}

// ## Random homes
// Each test draws seeds until it has done a set amount of work. So each kind of home has its own
// test, and takes no runs from another.

test "a home with lifetimes of seconds keeps the rules" (seed: Int) {
  set_time_limit(120s)
  _ = audit(homes.random_home(:quick, seed), seed)
}

test "a home with lifetimes of seconds keeps the rules with --answer-all" (seed: Int) {
  set_time_limit(120s)
  _ = audit(homes.random_home(:quick, seed), seed, answers_all: true)
}

test "a home with lifetimes of seconds and minutes keeps the rules" (seed: Int) {
  set_time_limit(120s)
  _ = audit(homes.random_home(:mixed, seed), seed)
}

test "a home with lifetimes of seconds and minutes keeps the rules with --answer-all" (seed: Int) {
  set_time_limit(120s)
  _ = audit(homes.random_home(:mixed, seed), seed, answers_all: true)
}

test "a home with lifetimes of up to 75 minutes keeps the rules" (seed: Int) {
  set_time_limit(120s)
  _ = audit(homes.random_home(:slow, seed), seed)
}

test "a home with lifetimes of up to 75 minutes keeps the rules with --answer-all" (seed: Int) {
  set_time_limit(120s)
  _ = audit(homes.random_home(:slow, seed), seed, answers_all: true)
}

// A run is the same up to an added step, so the first one shows when the second should lose power.
fn audit_restarting_rival(seed: Int, answers_all: Bool = false) {
  home = homes.random_rivals(seed)
  var rng = random.new(seed)
  renamings = audit(home, seed, answers_all)
  (at, renaming) = rng.choice(renamings) else panic("all of its services want one name")
  restart = homes.random_restart([renaming.winner, renaming.given_up.id.device], at, edit rng)
  _ = audit(home + restart, seed, answers_all)
}

test "a home where a rival restarts as a clash is settled keeps the rules" (seed: Int) {
  set_time_limit(120s)
  audit_restarting_rival(seed)
}

test "a home where a rival restarts keeps the rules with --answer-all" (seed: Int) {
  set_time_limit(120s)
  audit_restarting_rival(seed, answers_all: true)
}

test "a home whose relays are seldom heard keeps the rules" (seed: Int) {
  set_time_limit(120s)
  _ = audit(homes.random_unheard_relays(seed), seed)
}

test "a home whose relays are seldom heard keeps the rules with --answer-all" (seed: Int) {
  set_time_limit(120s)
  _ = audit(homes.random_unheard_relays(seed), seed, answers_all: true)
}

fn audit_with_rescans(home: Str, seed: Int, answers_all: Bool) {
  _ = audit(homes.with_rescans(home, seed), seed, answers_all)
}

test "a home with rescans keeps the rules" (seed: Int, pace: homes.Pace, answers_all: Bool) {
  set_time_limit(120s)
  audit_with_rescans(homes.random_home(pace, seed), seed, answers_all)
}

test "a home with rescans and seldom-heard relays keeps the rules" (seed: Int, answers_all: Bool) {
  set_time_limit(120s)
  audit_with_rescans(homes.random_unheard_relays(seed), seed, answers_all)
}

test "a home with rescans and rivals for one name keeps the rules" (seed: Int, answers_all: Bool) {
  set_time_limit(120s)
  audit_with_rescans(homes.random_rivals(seed), seed, answers_all)
}

// ## Fixed homes

test "rivals whose probes cross get names of their own, whenever the winner restarts" {
  set_time_limit(120s)
  var is_ever_left_to_nobody = false
  lose_probe = "at 0s join l m\nlose 100% from c to b between 0s and 300ms"
  b_misses_c = each(lose_probe, "at 25ms join l m")
  for off_ms in 18..32 {
    for on_ms in off_ms..off_ms + 12 {
      restart = "at {off_ms}ms unplug c\nat {on_ms}ms plug c"
      renamings =
        audit("{homes.crossing_probes}\n{b_misses_c}\n{restart}", homes.crossing_probes_seed)
      if renamings.count(((_, renaming)) => renaming.new_name == "TV (2)") == 3 {
        is_ever_left_to_nobody = true
      }
    }
  }

  expect is_ever_left_to_nobody
}

test "a home where only a picker has heard both rivals" {
  _ = audit(homes.hidden_clash, 1, each(false, true))
}

fn audit_replay(replay: homes.Replay, answers_all: Bool) {
  for seed in replay.seeds { _ = audit(replay.home, seed, answers_all) }
}

test "a home where a device hears its own defense just after it has lost the name" {
  audit_replay(homes.late_defense, answers_all: each(false, true))
}

test "a home where one reply both takes a name and relays the answer for it" {
  audit_replay(homes.claim_and_relayed_answer, answers_all: each(false, true))
}

test "a home where a relay's copy grows too old just before another reply renews it" {
  audit_replay(homes.copy_lapses_in_a_relay, answers_all: each(false, true))
}

test "a home where a relay's copy grows too old, and is renewed before its reply is due" {
  audit_replay(homes.copy_renewed_in_a_relay, answers_all: each(false, true))
}
