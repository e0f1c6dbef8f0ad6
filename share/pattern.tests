import ./helpers { dated }

fn shares(pattern: Pattern) -> List<Text> {
  pattern.tallies.map(tally => "{tally.narrow}/{tally.grown}")
}

test "each year counts just the samples that grew in it" {
  pattern = pool([dated(2, "2", 1906), dated(3, "1, 3", 1902), dated(3, "2", 1903)])
  expect (pattern.first_year, pattern.last_year()) == (1900, 1906)
  expect shares(pattern) == ["1/1", "0/2", "2/2", "0/1", "0/0", "0/1", "1/1"]
  expect pattern.at(each(1899, 1904, 1907)).signal() is :unknown
}

test "no samples make an empty pattern" {
  expect pool([]).tallies.is_empty() and pool([]).at(1).signal() is :unknown
}

test "a year is narrow if at least half of its samples are" {
  expect Tally { grown: 4, narrow: 2 }.signal() is :narrow
  almost_half = Tally { grown: 201, narrow: 100 }
  expect almost_half.signal() is :ordinary and almost_half.percent() == 49
}
