// The first screen, which has the regional pattern.
import browser
import widgets/dialog
import ../../share/years { span_text }
import ../../src/account
import ../../src/chronology { Chronology }
import ../../src/practice
import ../../src/spreadsheets
import ./layout { Shell }
import ./pattern_chart { PatternChart }
import ./wood { Disc }

view PatternScreen() at "/" in Shell {
  live lab = await Server.chronology.current()
  live me = await Server.account.me()
  live is_head = @me.role is :lab_head

  <title>"Regional pattern"</title>
  <main class="flow">
    <header>
      <hgroup>
        <h1>"Regional pattern"</h1>
        <p>"A bad growing year leaves a narrow ring in many trees at once."</p>
      </hgroup>
      <div class="row">
        if not @lab.samples.is_empty() {
          <button
            class="ghost"
            on.click={
              file = await Server.spreadsheets.pattern_file()
              Files.download(File([file.text], file.name))
            }
          >
            "Download CSV"
          </button>
        }
        <a class="button primary" href="/report">"Report a sample"</a>
      </div>
    </header>
    if @lab.has_practice_set { <PracticeNotice is_head={@is_head}/> }
    if @lab.samples.is_empty() {
      <NoPattern may_load={@is_head and @lab.undated_count == 0}/>
    } else {
      <Totals lab={@lab}/>

      // The key starts the zoom over when the pattern gains or loses years at an end.
      <PatternChart key={(@lab.pattern.first_year, @lab.pattern.tallies.size)} lab={@lab}/>
    }
  </main>
}

view Totals(lab: Chronology) {
  live pooled = lab.pattern
  live missing = @pooled.count_years(:unknown)

  <dl class="stats">
    <div>
      <dt>"Years covered"</dt>
      <dd>{(@pooled.tallies.size - @missing).with_commas()}</dd>
      <dd>
        {span_text(@pooled.first_year, @pooled.last_year())}
        if @missing > 0 { ", with {@missing.with_commas()} missing" }
      </dd>
    </div>
    <div><dt>"Narrow years"</dt><dd>{@pooled.count_years(:narrow).with_commas()}</dd></div>
    <div>
      <dt>"Dated samples"</dt>
      <dd>{lab.samples.size.with_commas()}</dd>
      <dd><a href="/cross-check">"Cross-check them"</a></dd>
    </div>
    <div>
      <dt>"Undated samples"</dt>
      <dd>{lab.undated_count.with_commas()}</dd>
      <dd><a href="/undated">"See their matches"</a></dd>
    </div>
  </dl>
}

view NoPattern(may_load: Bool) {
  <div class="empty">
    <Disc/>
    <h2>"There's no pattern yet"</h2>
    <p>
      "It begins with samples whose last ring's year is known, such as cores from living trees."
    </p>
    if may_load {
      <button on.click={await Server.practice.load()}>"Load a practice set"</button>
    }
  </div>
}

view PracticeNotice(is_head: Bool) {
  action remove() {
    skip if running

    detail = "Your own samples stay, and so do any dates that you've accepted for them."
    if await dialog.confirm(
      "Remove the practice set?",
      detail,
      accept: "Remove",
      is_destructive: true,
    ) {
      await Server.practice.remove()
    }
  }

  <div class="alert row">
    <p>"This lab has invented practice samples, which count toward the pattern."</p>
    if is_head {
      <button class="small end" on.click={remove()}>"Remove the practice set"</button>
    }
  </div>
}
