// Says whether a match can be trusted, and why.
import ../../share/matching { Fit }
import ../../share/verdict {
  Assessment, Verdict, assess, firm_lead, firm_matches, firm_strength, tentative_strength,
}
import ../../share/years { year_text }

table verdict_label(of: Verdict) -> Str {
  :firm      => "Firm"
  :tentative => "Tentative"
  :no_match  => "No match"
}

table tone(of: Verdict) -> Literal {
  :firm      => "success"
  :tentative => "warning"
  :no_match  => "muted"
}

pub view VerdictBadge(of: Verdict) { <span class="badge {tone(of)}">{verdict_label(of)}</span> }

pub view VerdictPanel(offered: List<Fit>) {
  live assessment = assess(offered)

  <section class="card verdict">
    <hgroup>
      <h2>"Verdict: {verdict_label(@assessment.verdict())}"</h2>
      <p>{explain(@assessment)}</p>
    </hgroup>
  </section>
}

fn explain(assessment: Assessment) -> Text {
  match assessment {
    :nothing_offered => "No position is offered, so there's nothing to judge."
    :may_be_luck(top) =>
      "{describe(top)}, and anything under {tentative_strength} may well be luck."
    :too_weak(top) => "{describe(top)}, but a firm match needs {firm_strength}."
    :too_close(top, next) => "{describe(top)}, but {year_text(next.last_year)} has {next.strength}, and a firm match has to lead by {firm_lead}."
    :too_few_matches(top) => "{describe(top)}, but it has {top.matches.with_noun("match", "matches")}, and a firm one needs {firm_matches}."
    :firm(top, some(next)) => "{describe(top)}, and no other has more than {next.strength}."
    :firm(top, none) => "{describe(top)}, and no other is offered."
  }
}

fn describe(top: Fit) -> Text {
  "The strongest position, {year_text(top.last_year)}, has a strength of {top.strength}"
}
