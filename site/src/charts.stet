// The parts of a chart. Each is a `Track`, and tracks that have the same span line up by year.
import ../../share/pattern { Pattern }
import ../../share/spans { Span }
import ../../share/years { span_text, year_text }

// A row of a chart, with its label on the left. The drawing is stretched to fit, so it has no text.
pub view Track(label: view(), children: view(), ...div) {
  <div class="track" ...>
    <div class="track-label">label()</div>
    <div class="track-body">children()</div>
  </div>
}

// The share of dated samples that were narrow in each year. `children` are drawn behind the bars.
pub view ShareChart(pooled: Pattern, span: Span, children: view(), ...svg) {
  <Track class="shares">
    view label() { <span>"100%"</span> <span>"50%"</span> <span>"0"</span> }
    <svg
      viewBox="0 0 {span.size()} 100"
      preserveAspectRatio="none"
      role="img"
      aria-label="The share of dated samples that were narrow, {span_text(span.first, span.last)}"
      ...
    >
      for run in covered_runs(pooled, span) key run.first {
        <rect class="covered" x={run.first - span.first} width={run.size()} height="100"/>
      }
      children()
      for year in span.first..=span.last if pooled.at(year).narrow > 0 {
        tally = pooled.at(year)
        <rect
          class="share"
          class.narrow={tally.signal() is :narrow}
          data-year={year}
          x={F64(year - span.first) + 0.1}
          y={100 - tally.percent()}
          width="0.8"
          height={tally.percent()}
        />
      }
      <line class="half" x2={span.size()} y1="50" y2="50"/>
    </svg>
  </Track>
}

// The stretches of a span in which some dated sample grew.
fn covered_runs(pooled: Pattern, span: Span) -> List<Span> {
  var runs = List<Span>()
  for year in span.first..=span.last {
    if pooled.at(year).grown == 0 { continue }
    if runs.last()?.last == year - 1 {
      runs[runs.size - 1].last = year
    } else {
      runs.push(Span { first: year, last: year })
    }
  }

  runs
}

// How many dated samples grew in each year, which says how far its share can be trusted.
pub view DepthChart(pooled: Pattern, span: Span) {
  live deepest = pooled.tallies.map(tally => tally.grown).max() else 1

  <Track class="depth">
    view label() {
      <span>"Samples"</span> <span>"per year,"</span> <span>"0 to {@deepest}"</span>
    }
    <svg
      viewBox="0 0 {span.size()} {@deepest}"
      preserveAspectRatio="none"
      role="img"
      aria-label="How many dated samples grew in each year"
    >
      <path d={depth_outline(pooled, span)}/>
    </svg>
  </Track>
}

// It hangs from the top edge, and steps wherever the count changes.
fn depth_outline(pooled: Pattern, span: Span) -> Text {
  var outline = "M0 0", depth = 0
  for year in span.first..=span.last {
    grown = pooled.at(year).grown
    if grown != depth { outline.add("H{year - span.first}V{grown}") }
    depth = grown
  }

  "{outline}H{span.size()}V0Z"
}

pub view YearAxis(span: Span) {
  <Track class="axis" aria-hidden="true">
    for year in span.ticks() {
      <span style.left="{span.percent_at(year)}%">{year_text(year)}</span>
    }
  </Track>
}

// Says what a year's bar stands for.
pub fn describe_year(pooled: Pattern, year: Int) -> Text {
  tally = pooled.at(year)
  if tally.grown == 0 {
    return "{year_text(year)}: no dated sample grew in this year"
  }

  grown = tally.grown.with_noun("sample", "samples")
  "{year_text(year)}: narrow in {tally.narrow} of {grown} ({tally.percent()}%)"
}
