// These tests break each rule in `State.rules` on purpose. The mutations never do, so nothing else
// would notice if a rule were weakened or removed.
import ./records { Label }

table Actor | role: Role {
  ann       | :technician
  bo        | :technician
  head      | :lab_head
  mal       | :newcomer
}

fn beam() -> Sample {
  Sample {
    label: Label { code: "BEAM" },
    reporter_id: "ann",
    reported_at: Moment.epoch(),
    rings: [true, false],
    dating: :undated,
  }
}

// Returns the rule that this edit breaks, starting from a lab in which Ann has reported a beam.
fn broken_by(actor: Actor, make_edit: fn(edit State)) -> Text? {
  var before = State {}
  before.samples.insert("beam", beam())
  var after = copy before, tx = saved_state.fake_tx(actor.name, Moment.epoch(), actor.role.rank())
  make_edit(edit after)
  saved_state.run_rules(before, after, edit tx)
  tx.broken_rule.map(rule => "{rule.text()}")
}

test "only the lab head can set someone else's name" {
  expect broken_by(each(:ann, :head), lab => lab.names.put("ann", "Ann")) is none
  expect broken_by(:bo, lab => lab.names.put("ann", "Ann"))
    == "only the lab head can set someone else's name"
}

test "nobody outside the lab changes a sample" {
  expect broken_by(:ann, lab => lab.samples.remove("beam")) is none
  expect broken_by(:mal, lab => lab.samples.remove("beam"))
    == "nobody outside the lab changes a sample"
}

test "nobody reports a sample in another's name" {
  core = Sample { ..beam(), label: Label { code: "CORE" } }
  expect broken_by(:ann, lab => lab.samples.put("core", core)) is none
  expect broken_by(each(:bo, :head), lab => lab.samples.put("core", core))
    == "nobody reports a sample in another's name"
}

// The clock is at the start of 1970.
test "no ring is dated in the future" {
  expect broken_by(:head, lab => lab.samples.put("beam", Sample { ..beam(), dating: :known(1970) }))
    is none
  expect broken_by(:head, lab => lab.samples.put("beam", Sample { ..beam(), dating: :known(1971) }))
    == "no ring is dated in the future"
}
