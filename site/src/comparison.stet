// A sample laid under the pattern at one position, ring against year. It can be dragged along.
import ../../share/matching { Agreement, agreement }
import ../../share/pattern { Pattern, first_year }
import ../../share/rings { Rings }
import ../../share/spans { Span }
import ../../share/years { Year, year_text }
import ./charts { DepthChart, ShareChart, Track, YearAxis }

data Mark { key year: Int, agreement: Agreement }

// The rings that are worth drawing, which are the narrow ones and those in narrow years.
fn marks_at(pooled: Pattern, rings: Rings, last_year: Year) -> List<Mark> {
  first = first_year(rings, last_year)
  var marks = List<Mark>()
  for index, is_narrow in rings {
    year = first + index
    signal = pooled.at(year).signal()
    if is_narrow or signal is :narrow {
      marks.push(Mark { year, agreement: agreement(is_narrow, signal) })
    }
  }

  marks
}

// Where a drag began.
data Grip { x: F64, last_year: Int }

// `on.drag` gets the year that the last ring has been dragged to.
pub view Comparison(pooled: Pattern, rings: Rings, last_year: Year, span: Span, on.drag: Int) {
  live marks = marks_at(pooled, rings, last_year)
  live start = first_year(rings, last_year) - span.first
  var grip: Grip? = none

  fn follow(pointer: PointerEvent) {
    held = @grip else return
    years = (pointer.client_x - held.x) / pointer.width * F64(span.size())
    on.drag(held.last_year + years.round().to_int_clamped(-50_000, 50_000))
  }

  <div class="comparison">
    <ShareChart pooled={pooled} span={span}>
      for mark in @marks if mark.agreement is not :uncovered {
        <rect
          class="column {mark.agreement.name}"
          x={mark.year - span.first}
          width="1"
          height="100"
        />
      }
    </ShareChart>
    <Track class="strip">
      view label() { <span>"This"</span> <span>"sample"</span> }
      <svg
        viewBox="0 0 {span.size()} 2"
        preserveAspectRatio="none"
        role="img"
        aria-label="The sample, with its last ring in {year_text(last_year)}"
        on.pointerdown={@grip = Grip { x: event.client_x, last_year }}
        on.pointermove={follow(event)}
        on.pointerup={@grip = none}
        on.pointercancel={@grip = none}
      >
        <rect class="wood" x={@start} width={rings.size} height="2"/>
        for mark in @marks { <RingMark mark={mark} span={span}/> }
      </svg>
    </Track>
    <DepthChart pooled={pooled} span={span}/>
    <YearAxis span={span}/>
  </div>
  <ul class="legend">
    <li><i class="key matched"></i>"Match"</li>
    <li><i class="key narrow_in_pattern"></i>"Narrow only in the pattern"</li>
    <li><i class="key narrow_in_sample"></i>"Narrow only in this sample"</li>
    <li><i class="key uncovered"></i>"Narrow, with nothing to compare"</li>
    <li><i class="key grown"></i>"How many other samples grew"</li>
    <li class="end">"Drag the sample to slide it"</li>
  </ul>
}

// A mismatch is half as tall as a match, so that they can be told apart without their colors.
view RingMark(mark: Mark, span: Span) {
  <rect
    class="mark {mark.agreement.name}"
    x={F64(mark.year - span.first) + 0.1}
    y={if mark.agreement is :narrow_in_sample { 1 } else { 0 }}
    width="0.8"
    height={if mark.agreement is :matched | :uncovered { 2 } else { 1 }}
  />
}

pub view YearLists(pooled: Pattern, rings: Rings, last_year: Year) {
  live marks = marks_at(pooled, rings, last_year)

  <details class="year-lists">
    <summary>"The years that match, and those that don't"</summary>
    <dl>
      <YearList label="Narrow in both" marks={@marks} wanted={:matched}/>
      <YearList label="Narrow only in the pattern" marks={@marks} wanted={:narrow_in_pattern}/>
      <YearList label="Narrow only in this sample" marks={@marks} wanted={:narrow_in_sample}/>
    </dl>
  </details>
}

view YearList(label: Str, marks: List<Mark>, wanted: Agreement) {
  live found = marks.filter(mark => mark.agreement == wanted).map(mark => year_text(mark.year))

  <dt>{label}</dt>
  <dd>
    if @found.is_empty() { "None" } else { {@found.join(", ")} }
  </dd>
}
