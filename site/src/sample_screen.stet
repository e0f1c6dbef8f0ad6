// One sample, and its match.
import locale
import ../../share/rings { count_narrow, narrow_text }
import ../../src/samples { SampleDetails }
import ./layout { Shell }
import ./match_section { MatchSection }
import ./standing { StandingBadge }
import ./wood { Core }
import ../../src/matches

view SampleScreen(id: Text) at "/samples/{id}" in Shell {
  live sample = await Server.samples.one(id)
  live found = await Server.matches.for_sample(id)

  <title>{@sample.row.code}</title>
  <main class="flow">
    <header>
      <hgroup>
        <div class="row">
          <h1>{@sample.row.code}</h1>
          <StandingBadge standing={@sample.row.standing} year={@sample.row.last_year}/>
        </div>
        <p>{[@sample.row.source, @sample.row.species].filter(it => it != "").join(" · ")}</p>
      </hgroup>
    </header>
    <MatchSection sample={@sample} found={@found}/>
    <About sample={@sample} rings={@found.basis.rings}/>
  </main>
}

view About(sample: SampleDetails, rings: List<Bool>) {
  <section class="stack about">
    <h2>"The report"</h2>
    <Core rings={rings}/>
    <dl class="facts">
      <dt>"Rings"</dt>
      <dd>"{rings.size}, of which {count_narrow(rings)} are narrow"</dd>
      <dt>"Narrow rings"</dt>
      <dd>
        if count_narrow(rings) == 0 { "None" } else { {narrow_text(rings)} }
      </dd>
      <dt>"Reported by"</dt>
      <dd>"{sample.row.reporter}, {locale.date_time(sample.reported_at)}"</dd>
      if not sample.notes.is_blank() {
        <dt>"Notes"</dt>
        <dd class="prose">{sample.notes}</dd>
      }
    </dl>
  </section>
}
