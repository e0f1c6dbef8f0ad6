// What's saved about a sample. A form shows the message that follows each `where`.
import server/store
import ../share/evidence { Evidence }
import ../share/pattern { DatedRings }
import ../share/rings { Rings }
import ../share/years { Year }

pub type Code = Text
  where not it.is_blank() and it.char_count() <= 24, "Enter a code of up to 24 characters."

pub type Caption = Text where it.char_count() <= 120, "Keep this to 120 characters."
pub type Note = Text where it.char_count() <= 2_000, "Keep this to 2,000 characters."

// What's written on a sample's tag. None of it affects a match.
pub data Label { code: Code, source: Caption = "", species: Caption = "", notes: Note = "" }

// `pattern_version` is that of the match that the lab head was looking at.
pub data Decision { by_id: Text, at: Moment, pattern_version: Int, note: Note }

// `fit` is the Evidence as it stood that day, and not a Fit. The field's name is in the saved labs.
pub type Acceptance { pub readonly decision: Decision, pub readonly fit: Evidence }
  claim @fit.overlap >= 30  // A saved one is also tested for this as it's read.

pub Acceptance is store.Row

pub fn Acceptance.new(decision: Decision, evidence: Evidence) -> Acceptance {
  proved require evidence.overlap >= 30

  Acceptance { decision, fit: evidence }
}

// A year here is that of the sample's last ring. One that's `known` is its reporter's word. A
// sample that's `declined` is undated too, but the lab head has looked and accepted no position.
pub type Dating = undated | declined(Decision) | known(Year) | accepted(Acceptance)

// The lab head's decision, if this comes from one.
pub fn Dating.decision(self) -> Decision? {
  claim (result is none) == (self is :undated | :known(_))
  claim if self is :declined(decision) { result == decision }
  claim if self is :accepted(acceptance) { result == acceptance.decision }

  match self {
    :undated | :known(_) => none
    :declined(decision) => decision
    :accepted(acceptance) => acceptance.decision
  }
}

pub data Sample {
  label: Label,
  reporter_id: Text,
  reported_at: Moment,
  rings: Rings,
  dating: Dating,
  is_practice: Bool = false,

  // This goes up with each correction to the rings, even one that puts earlier ones back.
  rings_version: Int = 0,
}

pub fn Sample.last_year(self) -> Year? {
  // The rules and the code both call this, so only these claims would notice a mistake in it.
  claim (result is none) == (@dating is :undated | :declined(_))
  claim if @dating is :known(year) { result == year }
  claim if @dating is :accepted(acceptance) { result == acceptance.fit.last_year }

  match @dating {
    :undated | :declined(_) => none
    :known(year) => year
    :accepted(acceptance) => acceptance.fit.last_year
  }
}

// What this sample adds to the pattern.
pub fn Sample.dated_rings(self) -> DatedRings? {
  claim result?.last_year == @last_year()
  claim if result is some(dated) { dated.rings == @rings }

  DatedRings { rings: @rings, last_year: try @last_year() }
}

// One change in the log, with the sample as it was before and after. Later entries have later ids.
pub data Entry { id: Text, sample_id: Text, by_id: Text, at: Moment, was: Sample?, now: Sample? }
