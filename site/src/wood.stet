// Draws a sample as wood. A report has no widths, so a ring is just wide or narrow.
import ../../share/rings { count_narrow }

data Band { key ring: Int, middle: F64, width: F64, is_narrow: Bool }

const wide_to_narrow = 3

// Lays the rings out from the radius `inner` to `outer`.
fn bands(rings: [Bool], inner: F64, outer: F64) -> List<Band> {
  narrow_count = count_narrow(rings)
  unit = (outer - inner) / F64(narrow_count + wide_to_narrow * (rings.size - narrow_count))
  var laid = List<Band>(), radius = inner
  for index, is_narrow in rings {
    width = if is_narrow { unit } else { unit * F64(wide_to_narrow) }
    laid.push(Band { ring: index + 1, middle: radius + width / 2.0, width, is_narrow })
    radius += width
  }

  laid
}

// A core, as a borer takes it, with the innermost ring on the left.
pub view Core(rings: [Bool]) {
  <svg
    class="core"
    viewBox="40 -24 1000 48"
    preserveAspectRatio="none"
    role="img"
    aria-label="{rings.size} rings, of which {count_narrow(rings)} are narrow"
  >
    <Bands rings={rings} inner={40.0} outer={1040.0}/>
  </svg>
}

// A slice through a trunk, for decoration.
pub view Disc() {
  live rings = List.filled_by(24, index => [4, 5, 10, 15, 16, 17, 21].has(index))

  <svg class="disc" viewBox="-100 -100 200 200" aria-hidden="true">
    <Bands rings={@rings} inner={1.0} outer={100.0}/>
  </svg>
}

view Bands(rings: [Bool], inner: F64, outer: F64) {
  for band in bands(rings, inner, outer) {
    if band.is_narrow {
      <circle class="narrow" r={band.middle} stroke-width={band.width}/>
    } else {
      // The dark edge of an ordinary ring is the wood that grew late in its summer.
      <circle r={band.middle + band.width * 0.4} stroke-width={band.width * 0.2}/>
    }
  }
}
