// These tests break each rule in `State.rules` on purpose. The mutations never do, so nothing else
// would notice if a rule were weakened or removed. The clock is at the start of 1970.
import ../share/evidence { Rating }
import ./records { Dating, Decision, Label }

table Actor | role: Role {
  ann       | :technician
  bo        | :technician
  head      | :lab_head
  mal       | :newcomer
}

// One of Ann's samples, with forty ordinary rings.
fn sample(code: Str, dating: Dating) -> Sample {
  Sample {
    label: Label { code },
    reporter_id: "ann",
    reported_at: Moment.epoch(),
    rings: List.filled(40, false),
    dating,
  }
}

fn toy(dating: Dating, code: Str = "toy") -> Sample {
  Sample { ..sample(code, dating), is_practice: true }
}

const current = Decision { by_id: "head", at: Moment.epoch(), pattern_version: 7, note: "Deeds." }

const no_strength = Rating { strength: 0.0, grounds: :judgement }

fn accepted(
  decision: Decision = current,
  overlap: Size = 40,
  rating: Rating? = no_strength,
) -> Dating {
  :accepted(Acceptance(decision, Evidence { last_year: 1900, overlap, rating }))
}

fn accepted_or_declined(decision: Decision) -> Dating {
  each(accepted(decision), Dating.declined(decision))
}

fn entry(id: Str) -> Entry {
  Entry { id, sample_id: "oak", by_id: "ann", at: Moment.epoch(), was: none, now: none }
}

// Returns the first rule that this edit breaks. The lab starts with an oak whose year is known, a
// post whose date is accepted, a peg that's declined, an undated beam, and a sill that was undated
// until the lab head gave it a year. With `has_toy`, it has two practice samples too, an accepted
// toy and an undated doll. Only Bo and Mal have names yet.
fn broken_by(
  actor: Actor,
  is_logged: Bool = true,
  has_toy: Bool = false,
  make_edit: fn(edit State),
) -> Text? {
  var before = State { pattern_version: 7 }
  before.names.insert("mal", "Mal")
  before.names.insert("bo", "Bo")
  before.samples.insert("oak", sample("oak", :known(1900)))
  before.samples.insert("post", sample("post", accepted(Decision {
    ..current,
    pattern_version: 6,
  })))

  before.samples.insert("peg", sample("peg", :declined(current)))
  if has_toy {
    before.samples.insert("toy", toy(accepted()))
    before.samples.insert("doll", toy(:undated, code: "doll"))
  }

  before.samples.insert("beam", sample("beam", :undated))
  before.samples.insert("sill", sample("sill", :known(1900)))
  before.log.insert(("oak", "1"), Entry { ..entry("1"), now: sample("oak", :known(1900)) })
  before.log.insert(("sill", "0"), Entry {
    ..entry("0"),
    sample_id: "sill",
    now: sample("sill", :undated),
  })

  var after = copy before, tx = saved_state.fake_tx(actor.name, Moment.epoch(), actor.role.rank())
  make_edit(edit after)
  if is_logged {
    for id in ["oak", "post", "peg", "toy", "doll", "beam", "sill", "core"] {
      (was, now) = (before.samples.get(id), after.samples.get(id))
      after.log.insert((id, "2"), Entry {
        ..entry("2"),
        sample_id: id,
        by_id: actor.name,
        was,
        now,
      })
    }
  }

  saved_state.run_rules(before, after, edit tx)
  tx.broken_rule.map(rule => "{rule.text()}")
}

fn broken_by_dating(actor: Actor, id: Str, dating: Dating) -> Text? {
  broken_by(actor, lab => lab.samples.put(id, sample(id, dating)))
}

fn add_a_ring(edit lab: State, id: Str) {
  _ = lab.samples.update(id, saved => {
    saved.rings = List.filled(41, false)
    saved.rings_version += 1
  })
}

test "only the lab head can set someone else's name" {
  expect broken_by(each(:ann, :head), lab => lab.names.put("ann", "Ann")) is none
  expect broken_by(:bo, lab => lab.names.put("ann", "Ann"))
    == "only the lab head can set someone else's name"
}

test "only the lab head changes or removes a name" {
  (actor, rule) = (each(Actor.bo, Actor.mal), "only the lab head changes or removes a name")
  expect broken_by(:head, lab => lab.names.put(actor.name, "Lab head")) is none
  expect broken_by(actor, lab => lab.names.put(actor.name, "Lab head")) == rule
  expect broken_by(actor, lab => lab.names.remove(actor.name)) == rule
}

test "nobody outside the lab changes a sample" {
  expect broken_by(:ann, lab => lab.samples.remove("beam")) is none
  expect broken_by(:mal, lab => lab.samples.remove("beam"))
    == "nobody outside the lab changes a sample"
}

test "nobody reports a sample in another's name" {
  expect broken_by_dating(:ann, "core", :undated) is none
  expect broken_by_dating(each(:bo, :head), "core", :undated)
    == "nobody reports a sample in another's name"
}

test "only its reporter or the lab head changes a sample" {
  expect broken_by(each(:ann, :head), lab => add_a_ring(edit lab, "oak")) is none
  rule = "only its reporter or the lab head changes a sample"
  expect broken_by(:bo, lab => add_a_ring(edit lab, "oak")) == rule
  expect broken_by(:bo, lab => lab.samples.remove("oak")) == rule
}

test "only the lab head gives a year to a sample that has none" {
  expect broken_by_dating(:ann, each("oak", "core"), :known(1901)) is none
  expect broken_by_dating(:ann, "beam", :known(1901))
    == "only the lab head gives a year to a sample that has none"
}

test "only the lab head changes the year of a sample that has ever had none" {
  dating = each(Dating.known(1901), Dating.undated)
  expect broken_by_dating(:head, "sill", dating) is none
  expect broken_by_dating(:ann, "oak", dating) is none
  expect broken_by(:ann, lab => add_a_ring(edit lab, "sill")) is none
  expect broken_by_dating(:ann, "sill", dating)
    == "only the lab head changes the year of a sample that has ever had none"
}

test "no ring is dated in the future" {
  expect broken_by_dating(:head, "beam", :known(1970)) is none
  expect broken_by_dating(:head, "beam", :known(1971)) == "no ring is dated in the future"
}

test "only the lab head accepts or withdraws a date" {
  (id, dating) = each(("beam", accepted()), ("post", Dating.undated))
  expect broken_by_dating(:head, id, dating) is none
  expect broken_by_dating(:ann, id, dating) == "only the lab head accepts or withdraws a date"
  expect broken_by(:ann, lab => lab.samples.remove("post")) is not none
}

test "only the lab head declines a date" {
  expect broken_by_dating(:head, "beam", :declined(current)) is none
  expect broken_by_dating(:ann, "beam", :declined(current)) == "only the lab head declines a date"
}

test "the pattern's version can't be changed by hand" {
  rule = "each change to the pattern makes a new version"
  expect broken_by(:head, lab => { lab.pattern_version += each(-1, 1) }) == rule
}

test "each correction to a sample's rings makes a new version of them" {
  changed = each(
    Sample { ..sample("beam", :undated), rings: List.filled(40, true) },
    Sample { ..sample("beam", :undated), rings_version: 1 },
  )

  expect broken_by(:ann, lab => lab.samples.put("beam", changed))
    == "each correction to a sample's rings makes a new version of them"
}

test "no date is accepted or declined from a pattern that has since changed" {
  id = each("beam", "peg")
  expect broken_by_dating(:head, id, accepted_or_declined(current)) is none
  expect broken_by_dating(:head, id, accepted_or_declined(Decision {
    ..current,
    pattern_version: each(6, 8),
  })) == "no date is accepted or declined from a pattern that has since changed"
}

test "a decision stays with the rings that were matched" {
  expect broken_by(:head, lab => add_a_ring(edit lab, "oak")) is none
  id = each("post", "peg")
  expect broken_by(:head, lab => add_a_ring(edit lab, id))
    == "a decision stays with the rings that were matched"
}

test "a decision has the name of whoever made it, and the time" {
  forged =
    each(Decision { ..current, by_id: "bo" }, Decision { ..current, at: Moment.epoch() + 1s })
  expect broken_by_dating(:head, "beam", accepted_or_declined(forged))
    == "a decision has the name of whoever made it, and the time"
}

test "a sample isn't removed while its date is accepted, unless it's for practice" {
  id = each("toy", "peg", "oak")
  expect broken_by(:head, has_toy: true, lab => lab.samples.remove(id)) is none
  expect broken_by(:head, lab => lab.samples.remove("post"))
    == "a sample isn't removed while its date is accepted, unless it's for practice"
}

test "a real sample never becomes a practice one, or the reverse" {
  (id, is_practice) = each(("post", true), ("toy", false))
  expect broken_by(:head, has_toy: true, lab => {
    _ = lab.samples.update(id, saved => { saved.is_practice = is_practice })
  }) == "a real sample never becomes a practice one, or the reverse"
}

test "a practice sample keeps its code" {
  (id, label, rule) = each<(Str, Label, Text?)>(
    ("post", Label { code: "ash" }, none),
    ("toy", Label { code: "toy", notes: "Cored twice." }, none),
    ("toy", Label { code: "ash" }, some("a practice sample keeps its code")),
  )

  expect broken_by(:head, has_toy: true, lab => {
    _ = lab.samples.update(id, saved => { saved.label = label })
  }) == rule
}

test "a real sample is never added beside a practice one, or the reverse" {
  rule = "a real sample is never added beside a practice one, or the reverse"
  core = sample("core", each(Dating.undated, Dating.known(1900)))
  expect broken_by(:ann, lab => lab.samples.insert("core", core)) is none
  expect broken_by(:ann, has_toy: true, lab => lab.samples.insert("core", core)) == rule
  expect broken_by(:ann, lab => lab.samples.insert("toy", toy(core.dating))) == rule
}

test "no real sample's date is accepted while a practice sample is in the lab" {
  expect broken_by(:head, has_toy: true, lab => add_a_ring(edit lab, "beam")) is none
  expect broken_by(:head, has_toy: true, lab => {
    lab.samples.put("doll", toy(accepted(), code: "doll"))
  }) is none

  expect broken_by(:head, has_toy: true, lab => {
    lab.samples.put("beam", sample("beam", accepted()))
    if each(false, true) { lab.samples.remove("toy") }
  }) == "no real sample's date is accepted while a practice sample is in the lab"
}

test "an accepted date's fit is its fit with the other samples" {
  untrue = each(
    accepted(overlap: 39),
    accepted(rating: none),
    accepted(rating: Rating { ..no_strength, strength: 0.1 }),
    accepted(rating: Rating { ..no_strength, grounds: :firm }),
  )

  expect broken_by_dating(:head, "beam", untrue)
    == "an accepted date's fit is its fit with the other samples"
}

test "a date is accepted as firm, or with a reason" {
  unexplained = Decision { ..current, note: each("", " \n") }
  expect broken_by_dating(:head, "beam", :declined(unexplained)) is none
  expect broken_by_dating(:head, "beam", accepted(unexplained))
    == "a date is accepted as firm, or with a reason"
}

test "what an acceptance records never changes, even to what's true today" {
  expect broken_by_dating(:head, "post", accepted()) == "what an acceptance records never changes"
}

test "every change to a sample is logged" {
  expect broken_by(:head, is_logged: false, lab => add_a_ring(edit lab, "oak"))
    == "every change to a sample is logged"
}

test "a log entry says truly who changed what, and when" {
  oak = sample("oak", :known(1900))
  removal = Entry { ..entry("2"), was: oak }
  written = each(
    removal,
    Entry { ..removal, by_id: "bo" },
    Entry { ..removal, at: Moment.epoch() + 1s },
    Entry { ..removal, sample_id: "beam" },
    Entry { ..removal, was: none },
    Entry { ..removal, now: oak },
  )

  broken = broken_by(:ann, is_logged: false, lab => {
    lab.samples.remove("oak")
    lab.log.insert(("oak", "2"), written)
  })

  expect if written == removal {
    broken is none
  } else {
    broken == "a log entry says truly who changed what, and when"
  }
}

test "the log is never rewritten" {
  rule = "the log is never rewritten"
  expect broken_by(:head, lab => lab.log.remove(("oak", "1"))) == rule
  expect broken_by(:head, lab => lab.log.put(("oak", "1"), entry("3"))) == rule
}
