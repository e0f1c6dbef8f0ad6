// Says whether a match can be trusted, and why.
import ../../share/matching { Fit }
import ../../share/verdict {
  Verdict, clear_leader, firm_lead, firm_matches, firm_strength, strongest_first,
  tentative_strength, verdict,
}
import ../../share/years { year_text }

table verdict_label(of: Verdict) -> Str {
  :firm      => "Firm"
  :tentative => "Tentative"
  :no_match  => "No match"
}

table tone(of: Verdict) -> Literal {
  :firm      => "success"
  :tentative => "warning"
  :no_match  => "muted"
}

pub view VerdictBadge(of: Verdict) { <span class="badge {tone(of)}">{verdict_label(of)}</span> }

pub view VerdictPanel(offered: List<Fit>) {
  <section class="card verdict">
    <hgroup>
      <h2>"Verdict: {verdict_label(verdict(offered))}"</h2>
      <p>{explain(offered)}</p>
    </hgroup>
  </section>
}

fn explain(offered: [Fit]) -> Text {
  ranked = strongest_first(offered)
  top = ranked.first() else return "No position is offered, so there's nothing to judge."
  reason = match (verdict(offered), ranked.get(1)) {
    (:firm, some(next)) => "and no other has more than {next.strength}"
    (:firm, none) => "and no other is offered"
    (:tentative, _) if clear_leader(offered) is not none =>
      "but it has {top.matches.with_noun("match", "matches")}, and a firm one needs {firm_matches}"
    (:tentative, some(next)) if top.strength >= firm_strength => "but {year_text(next.last_year)} has {next.strength}, and a firm match has to lead by {firm_lead}"
    (:tentative, _) => "but a firm match needs {firm_strength}"
    (:no_match, _) => "and anything under {tentative_strength} may well be luck"
  }

  "The strongest position, {year_text(top.last_year)}, has a strength of {top.strength}, {reason}."
}
