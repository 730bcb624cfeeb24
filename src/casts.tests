import crc
import ./parts { Header }
import ./processing

pub fn part(number: Ordinal, total: Ordinal, text: Str = "5,20,35\n") -> Part {
  header = Header { lines: text.count("\n"), crc32: crc.crc32(0, text) }
  Part.checked(Place { number, total }, header, text)
}

pub fn cast_of(received: [Part]) -> Cast {
  var cast = Cast.new()
  for each_part in received { _ = cast.add(each_part) }
  cast
}

test "missing parts are listed as spans" {
  cast = cast_of([part(5, 9), part(2, 9)])
  expect processing.profile(cast) fails :incomplete
  expect cast.missing().map(span => (span.first, span.last)) == [(1, 1), (3, 4), (6, 9)]
}

test "a huge total costs nothing" {
  most = Int.max_value()
  cast = cast_of([part(1, most), part(most, most)])
  expect processing.profile(cast) fails :incomplete
  expect cast.missing() == [Span { first: 2, last: most - 1 }]
}

test "two versions of a part hold the cast, however often one of them is repeated" {
  cast = cast_of([part(1, 2), part(2, 2), part(2, 2, "6,20,35\n"), part(2, 2)])
  expect processing.profile(cast) fails :incomplete
  expect cast.conflicting() == [2]
  expect cast.missing() == []
}

test "each conflicting part is listed once, in order" {
  versions = ["5,20,35\n", "6,20,35\n", "7,20,35\n"]
  cast = cast_of(versions.flat_map(text => [part(3, 3, text), part(2, 3), part(1, 3, text)]))
  expect cast.conflicting() == [1, 3]
}

test "parts that disagree on the total hold the cast" {
  cast = cast_of([part(1, 2), part(2, 2), part(3, 3)])
  expect processing.profile(cast) fails :incomplete
  expect cast.totals() == [2, 3]
}

test "a damaged part's total is used only until an intact part comes" {
  var cast = Cast.new()
  cast.announce(Place { number: 1, total: 4 })
  expect cast.missing() == [Span { first: 1, last: 4 }]
  expect cast.add(part(1, 1))
  expect processing.profile(cast).samples.size == 1
}
