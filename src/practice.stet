// An invented set of samples, which the lab head can load to try the app, and later remove.
import calls
import random
import server/backend { Tx }
import ../share/rings { RingCount, Rings, narrow_text }
import ../share/years { Year, year_text }
import ./records { Caption, Code }
import ./reports { Report }
import ./roles { Role }
import ./state { State, head }

// `year` is when the last ring really grew. The report may give another, or none.
data Timber { code: Code, source: Caption, count: RingCount, year: Year, reported: Year? }

fn dated(code: Code, source: Caption, count: RingCount, year: Year) -> Timber {
  Timber { code, source, count, year, reported: year }
}

fn undated(code: Code, source: Caption, count: RingCount, year: Year) -> Timber {
  Timber { code, source, count, year, reported: none }
}

const timbers: List<Timber> = [
  dated("HOL-01", "Holt Wood, living tree", 168, 2024),
  dated("HOL-02", "Holt Wood, living tree", 131, 2024),
  dated("HOL-03", "Holt Wood, windthrow", 204, 2013),
  dated("DEE-01", "Deer park, living tree", 246, 2021),
  dated("DEE-02", "Deer park, felled pollard", 187, 1987),
  dated("LOC-01", "Canal lock gate", 152, 1911),
  dated("MIL-01", "Corn mill, main shaft", 174, 1868),
  dated("MIL-02", "Corn mill, floor joist", 121, 1868),
  dated("QUA-01", "Town quay, pile", 163, 1822),
  Timber { code: "QUA-02", source: "Town quay, fender", count: 96, year: 1822, reported: 1832 },
  dated("REC-01", "Rectory, stair newel", 149, 1774),
  dated("ALM-01", "Almshouse, roof purlin", 182, 1731),
  dated("ALM-02", "Almshouse, door lintel", 118, 1731),
  dated("BEL-01", "Bell frame, sill", 171, 1689),
  dated("GUI-01", "Guildhall, wall plate", 158, 1642),
  dated("GUI-02", "Guildhall, corner post", 137, 1642),
  dated("GUI-03", "Guildhall, brace", 112, 1611),
  undated("BARN-1", "Tithe barn, tie beam", 124, 1703),
  undated("PRI-01", "Priory gatehouse, crown post", 164, 1598),
  undated("SHIP-1", "Ship's timber, reused in a stable", 88, 900),
  undated("PEG-01", "Tithe barn, peg", 24, 1703),
]

fn Timber.report(self) -> Report {
  Report {
    code: @code,
    source: @source,
    species: "Oak",
    ring_count: @count,
    narrow_rings: narrow_text(@grow()),
    last_year: @reported.map(year_text) else "",
  }
}

// A bad year is bad for every tree, but one in ten shrugs it off. Now and then a tree has a poor
// year of its own.
fn Timber.grow(self) -> Rings {
  var luck = random.new(u64(@count * 10_000 + @year))
  var rings = List.filled(@count, false)
  for index in 0..@count {
    chance = if was_bad(@year - @count + 1 + index) { 90 } else { 2 }
    rings[index] = luck.below(100) < chance
  }

  rings
}

fn was_bad(year: Int) -> Bool {
  var weather = random.new(u64(year))
  weather.below(100) < 14
}

export mutation load(edit db: State, edit tx: Tx) {
  by = head(tx, to: "load the practice set")
  if not db.all_samples(by).is_empty() {
    fail calls.invalid("The practice set can only be loaded into a lab that has no samples.")
  }

  for timber in timbers {
    invariant db.has_logged_changes_since(old db) and db.has_only_added_since(old db)
    invariant db.has_logged_truly_since(old db, tx)
    invariant every id: Text { db.sample_row(id)?.is_practice != false }

    db.add_practice_sample(edit tx, by, timber.report().new_sample(by, tx.now))
  }
}

export mutation remove(edit db: State, edit tx: Tx) {
  claim succeeds == (tx.role >= Role.lab_head.rank())
  claim if succeeds {
    db.has_only_removed_practice_since(old db) and not db.has_practice_row()
  }

  by = head(tx, to: "remove the practice set")
  all = db.all_samples(by)
  for done, (id, sample) in all {
    invariant db.has_logged_changes_since(old db) and db.has_only_removed_practice_since(old db)
    invariant db.has_logged_truly_since(old db, tx)
    invariant every i in done..all.size { db.sample_row(all[i].0) == all[i].1 }
    invariant every i in 0..done { db.sample_row(all[i].0)?.is_practice != true }

    if sample.is_practice { db.remove_sample(edit tx, by, id) }
  }
}
