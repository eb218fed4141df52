import sim
import unicode
import ./samples { cast }

test "names clash whatever their case, and however an accent was typed" {
  expect cast(0, "Living Room").clashes_with(cast(1, "LIVING room"))
  expect cast(0, "Caf\u{e9}").clashes_with(cast(1, "Cafe\u{301}"))
  expect not cast(0, "Caf\u{e9}").clashes_with(cast(1, "Cafe"))
}

// Each row has ways to type one thing, and no two rows are the same thing. The first way is the one
// that a picker sorts by.
const spellings: List<List<Text>> = [
  [" ", "  ", "\u{a0}", "\u{2003}", "\u{202f}", " \u{3000}\u{a0}"],
  ["'", "‘", "’"],
  ["`"],
  ["i", "I", "İ", "ı", "I\u{307}", "i\u{307}", "ı\u{307}", "İ\u{307}"],
  ["í", "Í", "i\u{301}", "ı\u{301}", "İ\u{301}"],
  ["í\u{307}", "I\u{301}\u{307}"],                        // a dot above the accent, which counts
  ["ị", "Ị", "ı\u{323}", "İ\u{323}", "I\u{323}\u{307}"],  // the last two are İ with a dot below
  ["\u{456}", "\u{406}"],                                 // Cyrillic
  ["z", "Z"],
  ["ż", "Ż", "z\u{307}"],
  ["ş", "Ş", "S\u{327}"],
]

fn any_spelling(rows: [Size]) -> Text { rows.map(row => sim.one_of(spellings[row])).join("") }

fn plain_spelling(rows: [Size]) -> Text {
  rows.map(row => spellings[row][0]).join("").words().list().join(" ")
}

test "two names clash just if they spell the same thing, and sort by that" (picks: List<u8>) {
  rows = picks.map(pick => Size(Int(pick) % spellings.size))
  var other_rows = copy rows
  if not rows.is_empty() { other_rows[Sim.below(rows.size)] = Sim.below(spellings.size) }

  typed = any_spelling(rows)
  service = cast(0, typed)
  expect service.name.text == typed and service.name.key == plain_spelling(rows)
  expect service.clashes_with(cast(1, any_spelling(rows)))
  expect service.clashes_with(cast(1, any_spelling(other_rows)))
    == (plain_spelling(rows) == plain_spelling(other_rows))
}

test "every white space is a space, and no other character has a rule of its own" {
  set_time_limit(120s)
  for code in 0..=0x10ffff {
    c = Char.of(u32(code)) else continue
    if unicode.category(c) is :unassigned | :private_use { continue }
    plain = match c {
      '‘' | '’' => "'"
      'İ' | 'ı' => "i"
      else => if c.is_space() { " " } else { "{c}" }
    }

    expect Name("a{c}b").key == unicode.name_key("a{plain}b")
  }
}

test "services of different kinds may share a name" {
  expect not cast(0).clashes_with(Service { ..cast(1), kind: "audio" })
}

test "a service doesn't clash with an earlier claim of its own" {
  expect not cast(0, since: 9s).clashes_with(cast(0, since: 1s))
}

test "the older claim wins, and then the lower address" {
  expect cast(1, since: 1s).beats(cast(0, since: 2s))
  expect cast(0, since: 1s).beats(cast(1, since: 1s))
  expect not cast(1, since: 1s).beats(cast(0, since: 1s))
}
