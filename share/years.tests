test "1 BC is followed by AD 1" {
  expect [-1, 0, 1, 999, 1_000].map(year_text) == ["2 BC", "1 BC", "AD 1", "AD 999", "1000"]
}

test "the year turns at midnight in UTC" {
  new_year = time.parse("2028-01-01T00:00:00Z") else panic("that's a time")
  expect year_of(new_year - 1ms) == 2027 and year_of(new_year) == 2028
}

test "a year is read in either era" {
  expect parse_year(each("1642", " 1642 ", "AD 1642", "1642 ad", "1642 CE")) == 1642
  expect parse_year(each("330 BC", "330 bce")) == -329
  expect parse_year("15000 BC") == earliest_year
}

test "what isn't a year is refused" {
  typed = each("", "0", "0 BC", "-5", "16.5", "c. 1640", "BC", "15001 BC", "99999999999999999999")
  expect parse_year(typed) is none
}

test "every year reads back as it's shown" (year: Year) {
  expect parse_year(year_text(year)) == year
}
