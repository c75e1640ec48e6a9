import measured { exact, reading }
import ./helpers { is_close }

test "sources are ranked by contribution, and not by their own uncertainty" {
  a = reading("a", 1.0, 3.0)
  b = reading("b", 1.0, 1.0)
  [first, second] = a.minus(b.times(4)).breakdown() else panic("expected two sources")
  expect first.name == "b" and first.sensitivity == -4.0 and first.uncertainty == 4.0
  expect second.name == "a" and second.sensitivity == 1.0 and second.uncertainty == 3.0
  expect is_close(first.share, 0.64) and is_close(second.share, 0.36)
}

test "a source appears once, however often it's used" {
  a = reading("a", 2.0, 0.1)
  b = reading("b", 3.0, 0.1)
  expect a.times(b).plus(a).times(a).plus(b).breakdown().map(part => part.name) == ["a", "b"]
}

test "ties are in order of name" {
  total = reading("c", 1.0, 0.1).plus(reading("a", 1.0, 0.1)).minus(reading("b", 1.0, 0.1))
  expect total.breakdown().map(part => part.name) == ["a", "b", "c"]
}

test "a source that cancels is listed with no share" {
  a = reading("a", 2.0, 0.1)
  [only] = a.minus(a).breakdown() else panic("expected one source")
  expect only.name == "a" and only.uncertainty == 0.0 and only.share == 0.0
  expect exact(1.0).breakdown().is_empty()
}
