// The fields of a report. Narrow rings can be typed as a list, or picked from a grid.
import editing { Draft }
import ../../share/rings { narrow_text, parse_rings }
import ../../share/years { parse_year, span_text }
import ../../src/reports { Report }
import ./layout { Field }
import ./wood { Core }

pub view LabelFields(edit report: Draft<Report>) {
  <div class="label-fields">
    <Field label="Code" value={edit @report.code} placeholder="ASH-07" required autocomplete="off"/>
    <Field label="Source" value={edit @report.source} placeholder="Ashby church, north tie beam"/>
    <Field label="Species" value={edit @report.species} placeholder="Oak"/>
  </div>
  <div><label>"Notes" <textarea value={edit @report.notes}></textarea></label></div>
}

pub view RingFields(edit report: Draft<Report>) {
  live rings = typed_rings(@report)

  <div class="ring-fields">
    <Field label="Ring count" inputmode="numeric" value={edit @report.ring_count} required/>
    <div>
      <label>
        "Narrow rings"
        <textarea
          class="ring-list"
          rows="1"
          value={edit @report.narrow_rings}
          placeholder="4, 17, 31-33"
        ></textarea>
      </label>
    </div>
  </div>
  if @rings is some(rings) {
    <Core rings={rings}/>
    <RingPicker rings={rings} on.change={@report.narrow_rings.set(value)}/>
  }
  <p class="muted hint" role="status">{ring_hint(@report)}</p>
}

fn typed_rings(report: Draft<Report>) -> List<Bool>? {
  count = try report.ring_count.value()
  parse_rings(count, report.narrow_rings.text()) catch _ { return none }
}

fn ring_hint(report: Draft<Report>) -> Text {
  count = report.ring_count.value() else return "Enter the ring count, and the rings appear here."
  _ = parse_rings(count, report.narrow_rings.text()) catch e { return e.reason }
  "Ring 1 is the innermost. Type the narrow rings' numbers, or press them in the grid."
}

// `on.change` gets the new list. The grid is left out of the Tab order, since a sample has
// hundreds of rings, and the keyboard has the field above.
view RingPicker(rings: List<Bool>, on.change: Text) {
  fn toggle(index: Int) {
    var changed = copy rings
    changed[index] = not changed[index]
    on.change(narrow_text(changed))
  }

  <div class="ring-picker" role="group" aria-label="Rings">
    for index, is_narrow in rings key index {
      <button
        type="button"
        class="plain"
        tabindex="-1"
        aria-label="Ring {index + 1}"
        aria-pressed={is_narrow}
        on.click={toggle(index)}
      >
        "{index + 1}"
      </button>
    }
  </div>
}

pub view YearField(edit report: Draft<Report>) {
  <div class="ring-fields">
    <Field label="Last ring's year" value={edit @report.last_year} autocomplete="off"/>
    <p class="muted hint year-hint">
      if parse_year(@report.last_year.text()) is some(last)
          and @report.ring_count.value() is some(count) {
        "This sample will count toward the pattern for {span_text(last - count + 1, last)}."
      } else {
        "Give a year, such as 1642 or 330 BC, only if you know it from a living tree or a record of the felling. Otherwise leave it blank, and the sample will be matched."
      }
    </p>
  </div>
}
