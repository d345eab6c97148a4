// Compares the package with the slow model, on random paragraphs.

import random
import ruby { Line, Rules }
import ./model { model_layout, model_takes_room }
import ./samples {
  Sample, Small, for_justifying, justifying_rules, long_paragraph, random_rules, random_sample,
  with_blanks, with_little_room,
}

// Returns the lines, or none if the paragraph was rightly refused.
fn compare(samples: [Sample], line_width: ruby.Length, rules: Rules) -> List<Line>? {
  clusters = List.filled_by(samples.size, at => samples[at].cluster(at))
  expected = model_layout(clusters, line_width, rules) catch problem {
    expect ruby.lay_out(clusters, line_width, rules) fails problem
    return none
  }

  expect ruby.lay_out(clusters, line_width, rules) == expected
  expected
}

type LineWidth = Int where 0 <= it <= 120
type ShortSample = Sample where it.base.size <= 3 and it.reading.size <= 5
type Samples = List<ShortSample> where it.size <= 8

test "a layout agrees with the model" (
  samples: Samples,
  line_width: LineWidth,
  rules: Rules,
  reading_gap: Small,
) {
  _ = compare(samples, line_width, Rules { ..rules, reading_gap })
}

test "crowded paragraphs agree with the model" {
  var rng = random.new(4051), wrapped = 0, refused = 0
  for _ in 0..1000 {
    samples = List.filled_by(8, _ => random_sample(edit rng))
    rules = random_rules(edit rng)
    match compare(samples, rng.below(121), rules) {
      some(lines) => if lines.size > 1 { wrapped += 1 }
      none => refused += 1
    }
  }

  // Both outcomes have to be common, or this test shows little.
  expect wrapped > 400 and refused > 100
}

test "lines of a real length agree with the model" {
  var rng = random.new(1915), sizes = List<Int>()
  for _ in 0..60 {
    samples = long_paragraph(edit rng)
    rules = random_rules(edit rng)
    lines = compare(samples, 250 + rng.below(1000), rules) else continue
    sizes += lines.map(line => line.clusters.size)
  }

  expect sizes.count(size => 15 <= size <= 50) > 100 and sizes.count(size => size > 50) > 10
}

test "long runs with no break, as in a URL, agree with the model" {
  var rng = random.new(3986), forced = 0, refused = 0
  for _ in 0..60 {
    var samples = long_paragraph(edit rng)
    run_start = rng.below(40)
    run_end = run_start + 20 + rng.below(60)
    for at in run_start..run_end { samples[at].base[0].kind = :closing }

    rules = random_rules(edit rng)
    match compare(samples, 250 + rng.below(750), rules) {
      some(lines) => forced += lines.count(
        line => line.clusters.size >= 15 and run_start <= line.end() < run_end
      )
      none => refused += 1
    }
  }

  expect forced > 15 and refused > 15
}

test "crowded paragraphs are justified as the model says" {
  var rng = random.new(1927), spacings = List<ruby.Length?>()
  for _ in 0..1000 {
    drawn = List.filled_by(8, _ => random_sample(edit rng))
    samples = for_justifying(edit rng, drawn)
    rules = justifying_rules(edit rng)
    lines = compare(samples, rng.below(121), rules) else continue
    spacings += lines[..lines.size - 1].map(line => line.spacing)
  }

  // Lines that are left short, are already flush and are widened all have to be common.
  expect spacings.count(spacing => spacing is none) > 100
  expect spacings.count(spacing => spacing == 0) > 20
  expect spacings.count(spacing => spacing is some(size) and size > 0) > 400
}

test "lines of a real length are justified as the model says" {
  var rng = random.new(1892), widened = 0
  for _ in 0..20 {
    drawn = long_paragraph(edit rng)
    samples = for_justifying(edit rng, drawn)
    rules = justifying_rules(edit rng)
    lines = compare(samples, 250 + rng.below(500), rules) else continue
    widened += lines.count(line => line.clusters.size >= 15 and (line.spacing else 0) > 0)
  }

  expect widened > 30
}

test "blanks are trimmed as the model says" {
  var rng = random.new(1922), trimmed = 0, held_back = 0, widened = 0, refused = 0
  for _ in 0..2000 {
    var samples = List.filled_by(8, _ => random_sample(edit rng, max_reading: 2))
    samples = for_justifying(edit rng, samples)
    samples = with_blanks(edit rng, samples)
    rules = if rng.below(2) == 0 { justifying_rules(edit rng) } else { random_rules(edit rng) }
    lines = compare(samples, rng.below(61), rules) else {
      refused += 1
      continue
    }

    for line in lines {
      first = samples[line.start].base[0]
      x = line.clusters[0].base[0].x
      if x >= 0 { continue }
      if x == -min(first.blank_start, first.width) { trimmed += 1 } else { held_back += 1 }
      if (line.spacing else 0) > 0 { widened += 1 }
    }
  }

  // Each outcome has to be common, including a reading that leaves part of a blank untrimmed.
  expect trimmed > 1000 and held_back > 100 and widened > 200 and refused > 400
}

test "lines that begin with clusters that take no room are justified as the model says" {
  var rng = random.new(8203), after_one = 0, after_several = 0, left_short = 0
  for _ in 0..2000 {
    var samples = List.filled_by(12, _ => random_sample(edit rng, max_base: 2, max_reading: 2))
    samples = for_justifying(edit rng, samples)
    samples = with_little_room(edit rng, samples)
    rules = justifying_rules(edit rng)
    lines = compare(samples, rng.below(41), rules) else continue
    for line in lines[..lines.size - 1] {
      skipped = line.clusters.find_where(model_takes_room) else line.clusters.size
      if skipped == 0 or line.spacing == 0 { continue }
      if line.spacing is none {
        left_short += 1
      } else if skipped == 1 {
        after_one += 1
      } else {
        after_several += 1
      }
    }
  }

  // Lines that are widened after one such cluster or several, or left short, all have to be common.
  expect after_one > 150 and after_several > 30 and left_short > 30
}
