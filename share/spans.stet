// The run of years that a chart shows. A chart is one unit wide for each year.
pub data Span { first: Int, last: Int }

pub fn Span.size(self) -> Int { @last - @first + 1 }

// The year under a point that's `share` of the way across.
pub fn Span.year_at(self, share: F64) -> Int {
  @first + (share * F64(@size())).floor().to_int_clamped(0, @size() - 1)
}

// How far across the middle of a year is, from 0 to 100.
pub fn Span.percent_at(self, year: Int) -> F64 { 100.0 * (F64(year - @first) + 0.5) / F64(@size()) }

// Up to ten years that are round as people write them, so 100 BC and not 101 BC.
pub fn Span.ticks(self) -> List<Int> {
  steps = [1, 2, 5, 10, 20, 50, 100, 200, 500, 1_000, 2_000]
  step = steps.first_where(step => @size() <= 9 * step) else 5_000
  var ticks = List<Int>()
  for year in @first..=@last {
    written = if year > 0 { year } else { 1 - year }
    if written % step == 0 { ticks.push(year) }
  }

  ticks
}

expect Span { first: 1895, last: 1960 }.ticks() == [1900, 1910, 1920, 1930, 1940, 1950, 1960]
expect Span { first: -250, last: 250 }.ticks() == [-199, -99, 100, 200]
expect [-0.2, 0.0, 0.26, 1.0].map(x => Span { first: 11, last: 14 }.year_at(x)) == [11, 11, 12, 14]
