// One sample, and its match.
import calls
import locale
import router
import widgets/dialog
import ../../share/rings { count_narrow, narrow_text }
import ../../src/samples { SampleDetails, SampleRow }
import ./layout { Shell }
import ./log_screen { LogLines }
import ./match_section { MatchSection }
import ./practice_notices { InventedSample }
import ./standing { StandingBadge }
import ./wood { Core }
import ../../src/corrections
import ../../src/logbook
import ../../src/matches

view SampleScreen(id: Text) at "/samples/{id}" in Shell {
  live sample = await Server.samples.one(id)
  live found = await Server.matches.for_sample(id)
  live history = await Server.logbook.of_sample(id)

  <title>{@sample.row.code}</title>
  <main class="flow">
    <header>
      <hgroup>
        <div class="row">
          <h1>{@sample.row.code}</h1>
          <StandingBadge standing={@sample.row.standing} year={@sample.row.last_year}/>
        </div>
        <p>{[@sample.row.source, @sample.row.species].filter(it => it != "").join(" · ")}</p>
      </hgroup>
      if @sample.may_change { <ChangeButtons row={@sample.row}/> }
    </header>
    if @sample.is_practice { <InventedSample/> }
    <MatchSection sample={@sample} found={@found}/>
    <div class="panels">
      <About sample={@sample} rings={@found.basis.rings}/>
      <section class="card stack">
        <h2>"History"</h2>
        <LogLines lines={@history}/>
      </section>
    </div>
  </main>
}

view ChangeButtons(row: SampleRow) {
  live decision = calls.deciding_on(row)

  <div class="row">
    <a class="button" href="/samples/{row.id}/correct">"Correct the report"</a>
    if row.standing is not :accepted {
      <button
        class="ghost"
        on.click={
          if await dialog.confirm(
            "Remove {row.code}?",
            "This can't be undone.",
            accept: "Remove",
            is_destructive: true,
          ) {
            await Server.corrections.remove(@decision.seen)
            router.replace("/samples")
          }
        }
      >
        "Remove the sample"
      </button>
    }
  </div>
}

view About(sample: SampleDetails, rings: List<Bool>) {
  <section class="card stack">
    <h2>"The report"</h2>
    <Core rings={rings}/>
    <dl class="facts">
      <dt>"Rings"</dt>
      <dd>"{rings.size}, of which {count_narrow(rings)} are narrow"</dd>
      <dt>"Narrow rings"</dt>
      <dd>
        if count_narrow(rings) == 0 { "None" } else { {narrow_text(rings)} }
      </dd>
      <dt>"Reported by"</dt>
      <dd>"{sample.row.reporter}, {locale.date_time(sample.reported_at)}"</dd>
      if not sample.notes.is_blank() {
        <dt>"Notes"</dt>
        <dd class="prose">{sample.notes}</dd>
      }
    </dl>
  </section>
}
