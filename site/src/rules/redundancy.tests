import ./helpers
import ./source

fn keepers(entries: Str) -> List<Size> {
  patterns =
    entries.words().list().map(word => pattern.pattern_of(source.read_source(word), helpers.shop))
  List.filled_by(patterns.size, index => keeper(patterns, index))
}

test "of equal entries, the first stays" {
  expect keepers("a.example https://a.example:443/ A.example") == [0, 0, 0]
}

test "a redundant entry points past other redundant ones, to one that stays" {
  expect keepers("a.cdn.example/js/ a.cdn.example *.cdn.example 'unsafe-inline' data:")
    == [2, 2, 2, 3, 4]
  expect keepers("https: *.cdn.example a.cdn.example") == [0, 0, 0]
}

test "entries that only overlap both stay" {
  expect keepers("*.cdn.example cdn.example") == [0, 1]
  expect keepers("*.cdn.example/js/ a.cdn.example") == [0, 1]
  expect keepers("wss://a.example https://a.example") == [0, 1]
  expect keepers("* data: blob:") == [0, 1, 2]
}
