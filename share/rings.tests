test "narrow rings can be listed in any order, singly or in runs" {
  typed = each("1, 3, 4, 6", "6 4 3 1", "1;3-4,\n6,", "1 3–4 4 6")
  expect parse_rings(6, typed) == [true, false, true, true, false, true]
}

test "a sample may have no narrow rings" { expect parse_rings(2, " ") == [false, false] }

test "a ring that the sample doesn't have is refused" {
  expect parse_rings(6, each("7", "2, 5-7")) fails e
    and e.reason == "There's no ring 7, since the last is ring 6."
  expect parse_rings(6, each("0", "0-2")) fails e and e.reason == "Rings are numbered from 1."
}

test "what isn't a number or a run is quoted back" {
  word = each("x", "4-2", "-3", "3-", "1.5", "1-2-3", "99999999999999999999")
  expect parse_rings(6, "1, {word}") fails e and e.reason.starts_with("“{word}” isn't")
}

fn listed_rings(count: RingCount, typed: Str) -> Text {
  narrow_text(parse_rings(count, typed) catch _ { return "refused" })
}

test listed_rings {
  1_200, "980, 1,050, 1,104" => "refused"
  1_200, "900-1,050"         => "refused"
  1_200, "980,1050,1104"     => "980, 1050, 1104"
  1_200, "1, 104"            => "1, 104"
  1_200, "4,17,131"          => "4, 17, 131"
  1_200, "104,1"             => "1, 104"
  1_000, "1,104"             => "refused"
  999, "1,104"               => "1, 104"
}

test "any rings read back as they're listed" (rings: Rings) {
  expect parse_rings(rings.size, narrow_text(rings)) == rings
}

// Rings at each end of each number of digits, and what a person may type between two entries.
const edges: [Int] = [1, 9, 10, 99, 100, 999, 1_000, 1_050]
const gaps: [Str] = [",", ", ", " ,", ",,", " ", ";"]

type Edge = Int where 0 <= it < 8
type Gap = Int where 0 <= it < 6

// A run from one ring to another, or just the first.
data Entry { gap: Gap, one: Edge, other: Edge?, has_commas: Bool }

type Entries = List<Entry> where it.size <= 4

test "a list is read as it was meant, or refused just if a comma could be a thousands comma" (
  entries: Entries,
) {
  count: RingCount = each(999, 1_000, 5_000)
  dash = each("-", "–")
  var typed = "", meant = List.filled(count, false), previous = 0, is_unclear = false
  for Entry { gap, one, other, has_commas } in entries {
    ends = [edges[one], edges[other else one]].sorted()
    if ends[1] > count { continue }
    written = ends.map(ring => if has_commas { ring.with_commas() } else { "{ring}" })
    typed.add(gaps[gap] + if other is none { written[0] } else { written.join(dash) })
    for ring in ends[0]..=ends[1] { meant[ring - 1] = true }

    looks_like_thousands = 1 <= previous <= 9 and gaps[gap] == "," and 100 <= ends[0] <= 999
    if looks_like_thousands or (has_commas and ends[1] >= 1_000) { is_unclear = true }
    previous = ends[1]
  }

  if is_unclear and count >= 1_000 {
    expect parse_rings(count, typed) fails e and e.reason.contains("thousands comma")
  } else {
    expect parse_rings(count, typed) == meant
  }
}
