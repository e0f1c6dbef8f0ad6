// A sample's rings. People number them from 1, starting at the innermost.

// The oldest known trees have nearly this many.
pub const max_rings = 5_000

// Whether each ring is narrow, from the innermost to the last.
pub type Rings = List<Bool> where 1 <= it.size <= max_rings

pub fn count_narrow(rings: [Bool]) -> Int { rings.count(is_narrow => is_narrow) }

pub type RingCount = Int where 1 <= it <= max_rings, "Enter a count of 1 to 5,000 rings."

// `reason` is a sentence for the person who typed the list.
pub data UnreadableRings { reason: Text }

// Reads a list of the narrow rings, such as "4, 17 31-33". Their order doesn't matter.
pub fn parse_rings(count: RingCount, narrow: Str) -> Rings {
  if count >= 1_000 and first_unclear_comma(narrow) is some(unclear) {
    fail UnreadableRings {
      reason: "“{unclear}” could be one ring or two. Leave out the thousands comma, or put a space after the comma.",
    }
  }

  var rings = List.filled(count, false)
  spaced = narrow.replace(",", " ").replace(";", " ").replace("–", "-")
  for word in spaced.words() {
    (first, last) = parse_run(word)
    if first < 1 {
      fail UnreadableRings { reason: "Rings are numbered from 1." }
    }

    if last > count {
      fail UnreadableRings { reason: "There's no ring {last}, since the last is ring {count}." }
    }

    for ring in first..=last { rings[ring - 1] = true }
  }

  rings
}

const digits = ascii_set("0123456789")

// Finds a comma that has just one digit before it and just three after, and gives it with those.
fn first_unclear_comma(list: Str) -> Str? {
  var start = 0
  while start < list.size {
    end = list.bytes.skip(start, digits)
    if end == start + 1
        and list.bytes.get(end) == ','
        and list.bytes.skip(end + 1, digits) == end + 4 {
      return list[start..end + 4]
    }

    start = end + 1
  }

  none
}

// Gives the first and last ring of a run such as "31-33", or of a single ring.
fn parse_run(word: Str) -> (Int, Int) {
  (start, end) = word.cut('-')
  if start.parse_digits(10) is some(first)
      and (end else start).parse_digits(10) is some(last)
      and first <= last {
    return (first, last)
  }

  fail UnreadableRings {
    reason: "“{word.first_bytes(20)}” isn't a ring's number, or a run such as 31-33.",
  }
}

// Lists the narrow rings, in a form that `parse_rings` reads.
pub fn narrow_text(rings: [Bool]) -> Text {
  var numbers = List<Text>()
  for index, is_narrow in rings {
    if is_narrow { numbers.push("{index + 1}") }
  }

  numbers.join(", ")
}
