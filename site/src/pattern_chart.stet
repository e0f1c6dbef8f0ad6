// The pooled pattern, above the samples that it's made of.
import browser
import widgets/range_slider { Range }
import ../../share/pattern { first_year }
import ../../share/spans { Span }
import ../../share/years { span_text, year_text }
import ../../src/chronology { Chronology, PooledSample }
import ./charts { DepthChart, ShareChart, Track, YearAxis, describe_year }

pub view PatternChart(lab: Chronology) {
  live pooled = lab.pattern
  var range = Range { low: lab.pattern.first_year, high: lab.pattern.last_year() }
  live span = Span { first: @range.low, last: @range.high }
  var pointed: Int? = none

  fn step(years: Int) {
    @pointed = ((@pointed else @span.last) + years).clamp(@span.first, @span.last)
  }

  // The slider has no setting for a thumb's text, and without one a screen reader is given -43 for
  // 44 BC.
  task name_zoomed_years {
    restart on @range

    await next_draw()
    years = [@range.low, @range.high]
    for index, thumb in document.query_selector_all(".zoom input[type=range]") {
      thumb.set_attribute("aria-valuetext", year_text(years[index]))
    }
  }

  <section class="card stack chart">
    <header class="row">
      <h2>"Share of samples that were narrow"</h2>
      <p class="end readout" role="status">
        if @pointed is some(year) {
          {describe_year(@pooled, year)}
        } else {
          "Point at a year to read it"
        }
      </p>
    </header>
    <div>
      <ShareChart
        pooled={@pooled}
        span={@span}
        tabindex="0"
        on.pointermove={@pointed = @span.year_at(event.x / event.width)}
        on.pointerdown={@pointed = @span.year_at(event.x / event.width)}
        on.keydown.left.prevent={step(-1)}
        on.keydown.right.prevent={step(1)}
      >
        if @pointed is some(year) {
          <rect class="pointed" x={year - @span.first} width="1" height="100"/>
        }
      </ShareChart>
      <DepthChart pooled={@pooled} span={@span}/>
      <YearAxis span={@span}/>
    </div>
    <Track class="zoom">
      view label() { "Zoom" }
      <range_slider.Slider
        aria-label="Years shown"
        low_label="First year shown"
        high_label="Last year shown"
        min={@pooled.first_year}
        max={@pooled.last_year()}
        value={edit @range}
      />
    </Track>
    <ul class="legend">
      <li><i class="key narrow"></i>"A narrow year: half or more"</li>
      <li><i class="key minority"></i>"Fewer than half"</li>
      <li><i class="key grown"></i>"How many samples grew in the year"</li>
      <li class="end">"Showing {span_text(@span.first, @span.last)}"</li>
    </ul>
    <h2>"The dated samples behind it"</h2>
    <div>
      for sample in lab.samples if is_in(@span, sample) {
        <TimberTrack sample={sample} span={@span} pointed={@pointed}/>
      }
    </div>
  </section>
}

fn is_in(span: Span, sample: PooledSample) -> Bool {
  sample.dated.last_year >= span.first
    and first_year(sample.dated.rings, sample.dated.last_year) <= span.last
}

view TimberTrack(sample: PooledSample, span: Span, pointed: Int?) {
  live first = first_year(sample.dated.rings, sample.dated.last_year)
  live start = @first - span.first

  <Track class="timber">
    view label() {
      <a href="/samples/{sample.id}" title={sample.code}>{sample.code}</a>
    }
    <svg
      viewBox="0 0 {span.size()} 1"
      preserveAspectRatio="none"
      role="img"
      aria-label="{sample.code} covers {span_text(@first, sample.dated.last_year)}"
    >
      <rect class="wood" x={@start} width={sample.dated.rings.size} height="1"/>
      <path class="narrow" d={narrow_marks(sample.dated.rings, @start)}/>
      if pointed is some(year) {
        <rect class="pointed" x={year - span.first} width="1" height="1"/>
      }
    </svg>
  </Track>
}

// One path for all of a sample's narrow rings keeps a large lab's chart quick.
fn narrow_marks(rings: [Bool], start: Int) -> Text {
  var marks = ""
  for index, is_narrow in rings {
    if is_narrow { marks.add("M{start + index} 0h1v1h-1z") }
  }

  marks
}
