import ./samples { asking_for, cast }

fn withheld_for(record: Record) -> Int {
  var responder = Responder()
  responder.hear_query(9, asking_for("cast", [record]), [cast(0)], 1s).size
}

test "the asker's copy needs half of its lifetime left on arrival" {
  expect withheld_for(Record { service: cast(0), left: 50s + transit }) == 1
  expect withheld_for(Record { service: cast(0), left: 50s + transit - 1us }) == 0
}

test "a copy of a rival's claim, or of an earlier one, is no reason to withhold" {
  expect withheld_for(Record.fresh(cast(1))) == 0
  expect withheld_for(Record.fresh(cast(0, "Old name"))) == 0
  expect withheld_for(Record.fresh(cast(0, since: 7s))) == 0
}

test "another reply needs half of its lifetime left too" {
  var responder = Responder()
  expect responder.hear_query(9, asking_for("cast"), [cast(0)], 1s).is_empty()
  expect responder.overhear(Record { service: cast(0), left: 50s }) == 0
  expect responder.overhear(Record.fresh(cast(1))) == 0
  expect responder.next_due() == 1s

  expect responder.overhear(Record { service: cast(0), left: 50s + transit }) == 1
  expect responder.next_due() is none
}

test "one reply serves every asker, at the first one's time" {
  var responder = Responder()
  for due in [2s, 3s, 1s] {
    _ = responder.hear_query(9, asking_for("cast"), [cast(0)], due)
  }

  expect responder.next_due() == 2s
  expect responder.reply([Record.fresh(cast(0)), Record.fresh(cast(1))])
    == Reply { records: [Record.fresh(cast(0))], shared: [cast(0).id, cast(0).id] }
  expect responder.next_due() is none
}

test "a name that's lost before the reply is neither sent nor counted as saved" {
  var responder = Responder()
  for due in [1s, 2s] {
    _ = responder.hear_query(9, asking_for("cast"), [cast(0)], due)
  }

  expect responder.reply([]) == Reply { records: [], shared: [] }
}
