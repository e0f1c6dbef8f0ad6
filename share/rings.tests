test "narrow rings can be listed in any order, singly or in runs" {
  typed = each("1, 3, 4, 6", "6 4 3 1", "1;3-4,\n6,", "1 3–4 4 6")
  expect parse_rings(6, typed) == [true, false, true, true, false, true]
}

test "a sample may have no narrow rings" { expect parse_rings(2, " ") == [false, false] }

test "a ring that the sample doesn't have is refused" {
  expect parse_rings(6, each("7", "2, 5-7")) fails e
    and e.reason == "There's no ring 7, since the last is ring 6."
  expect parse_rings(6, each("0", "0-2")) fails e and e.reason == "Rings are numbered from 1."
}

test "what isn't a number or a run is quoted back" {
  word = each("x", "4-2", "-3", "3-", "1.5", "1-2-3", "99999999999999999999")
  expect parse_rings(6, "1, {word}") fails e and e.reason.starts_with("“{word}” isn't")
}

fn listed_rings(count: RingCount, typed: Str) -> Text {
  narrow_text(parse_rings(count, typed) catch _ { return "refused" })
}

test listed_rings {
  1_200, "980, 1,050, 1,104" => "refused"
  1_200, "900-1,050"         => "refused"
  1_200, "980,1050,1104"     => "980, 1050, 1104"
  1_200, "1, 104"            => "1, 104"
  1_200, "4,17,131"          => "4, 17, 131"
  1_200, "104,1"             => "1, 104"
  1_000, "1,104"             => "refused"
  999, "1,104"               => "1, 104"
}

test "any rings read back as they're listed" (rings: Rings) {
  expect parse_rings(rings.size, narrow_text(rings)) == rings
}
