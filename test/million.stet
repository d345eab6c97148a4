// Justifies paragraphs of a million clusters with the largest lengths, and checks their answers.
// Raising one gap by one unit at a time would take hours.

import ruby { Class, Cluster, Glyph, Length, Line, Rules, max_length }

const count = 1_000_000

// The slowest of these takes about a second when it's optimized.
const time_limit = 60s

fn cluster(width: Length, class: Class = Class {}, reading_width: Length? = none) -> Cluster {
  reading: List<Glyph> = if reading_width is some(size) {
    [Glyph { text: "じ", width: size }]
  } else {
    []
  }

  Cluster { base: [Glyph { text: "字", width, class }], reading }
}

// Returns the justified lines, which a full last line follows.
fn justified(clusters: [Cluster]) -> List<Line> {
  started = Clock.monotonic()
  var lines =
    ruby.lay_out(clusters + [cluster(max_length)], max_length, Rules { is_justified: true })
  if Clock.monotonic() - started > time_limit { panic("justifying took too long") }
  _ = lines.pop()
  lines
}

fn are_flush(lines: [Line], line_count: Int, spacing: Int) -> Bool {
  lines.size == line_count
    and lines.all(line => line.width == max_length and (line.spacing else -1) == spacing)
}

fn main() {
  one_line = justified(List.filled(count, cluster(1)))
  if not are_flush(one_line, 1, (max_length - count).ceil_div(count - 1)) {
    panic("one long line isn't flush")
  }

  pairs = justified(List.filled(count, cluster(1_500_000_000)))
  if not are_flush(pairs, count / 2, max_length - 3_000_000_000) {
    panic("short lines aren't flush")
  }

  // The line is one unit short, but every gap has to catch up with its hole before one can grow.
  spare = max_length - 1 - count * 4002
  holes = List.filled(count, cluster(2, reading_width: 4002))
  padded = justified([cluster(spare, Class { may_stretch_after: false })] + holes)
  if not are_flush(padded, 1, 4001) { panic("a line of holes isn't flush") }

  space = cluster(max_length, Class { may_hang: true })
  hanging = justified([cluster(1), cluster(1)] + List.filled(count, space))
  if not are_flush(hanging, 1, max_length - 2) { panic("a line with a long tail isn't flush") }

  // Two of these only fit on a line once the first is trimmed.
  brackets =
    justified(List.filled(count, cluster(3_000_000_000, Class { blank_start: 2_999_999_999 })))
  if not are_flush(brackets, count / 2, max_length - 3_000_000_001) {
    panic("trimmed lines aren't flush")
  }

  // Here the first of each two vanishes, which leaves its line with no open gap.
  vanished =
    justified(List.filled(count, cluster(3_000_000_000, Class { blank_start: max_length })))
  if vanished.size != count / 2
      or vanished.any(line => line.width != 3_000_000_000 or line.spacing is not none) {
    panic("lines that begin with a vanished space aren't left as they were")
  }

  late_start = justified(List.filled(count, cluster(0)) + [cluster(1), cluster(1)])
  if not are_flush(late_start, 1, max_length - 2) {
    panic("a line that begins with a long run of no width isn't flush")
  }
}
