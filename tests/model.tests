// Compares the package with a slow model. The model slides each cluster along the line, a unit at a
// time, until no pair of glyphs breaks a rule, and it tries every place where a line could end. To
// justify a line, it raises one gap by one unit at a time.

import random
import ruby { Alignment, Class, Cluster, Glyph, Line, PlacedCluster, PlacedGlyph, Rules, TooWide }

// Small lengths make ties and exact fits common.
type Small = Int where 0 <= it <= 9
type LineWidth = Int where 0 <= it <= 120

// Most characters allow a break, or few paragraphs could be set at all.
type Kind = letter | ideograph | digit | opening | closing | space

type Character {
  width: Small,
  overhang_start: Small,
  overhang_end: Small,
  kind: Kind,
  hangs_only_when_it_must: Bool = false,
  may_stretch_before: Bool = true,
  may_stretch_after: Bool = true,
  blank_start: Small = 0,
}

type Sample { base: List<Character>, reading: List<Small>, alignment: Alignment? }
  where base.size > 0

fn Character.glyph(self, text: Str) -> Glyph {
  class = Class {
    overhang_start: @overhang_start,
    overhang_end: @overhang_end,
    may_begin_line: @kind is not :closing,
    may_end_line: @kind is not :opening,
    may_hang: @kind is :space,
    hangs_only_when_it_must: @hangs_only_when_it_must,
    may_stretch_before: @may_stretch_before,
    may_stretch_after: @may_stretch_after,
    blank_start: @blank_start,
  }

  Glyph { text, width: @width, class }
}

// Each glyph has a text of its own, so that a swap would show.
fn Sample.cluster(self, number: Int) -> Cluster {
  Cluster {
    base: List.filled_by(@base.size, at => @base[at].glyph("B{number}.{at}")),
    reading: List.filled_by(@reading.size, at => Glyph {
      text: "r{number}.{at}",
      width: @reading[at],
    }),
    alignment: @alignment,
  }
}

fn model_tier(glyphs: [Glyph], x: Int, room: Int, is_spread: Bool) -> List<PlacedGlyph> {
  count = glyphs.size
  spare = room - glyphs.sum(glyph => glyph.width)
  List.filled_by(count, at => {
    space = if is_spread and count > 1 {
      margin = spare / count / 2
      margin + (spare - 2 * margin) * at / (count - 1)
    } else {
      spare / 2
    }

    before = glyphs[..at].sum(glyph => glyph.width)
    PlacedGlyph { text: glyphs[at].text, x: x + before + space, width: glyphs[at].width }
  })
}

fn model_cluster(cluster: Cluster, x: Int, rules: Rules) -> PlacedCluster {
  room = max(cluster.base.sum(glyph => glyph.width), cluster.reading.sum(glyph => glyph.width))
  (spreads_base, spreads_reading) = match cluster.alignment else rules.alignment {
    :center => (false, false)
    :spread => (false, true)
    :spread_both => (true, true)
  }

  PlacedCluster {
    base: model_tier(cluster.base, x, room, spreads_base),
    reading: model_tier(cluster.reading, x, room, spreads_reading),
  }
}

// Says whether the last of the placed clusters keeps the rules with all of the others.
fn is_allowed(clusters: [Cluster], placed: [PlacedCluster], rules: Rules) -> Bool {
  last = placed.size - 1
  right = placed[last]
  if right.reading.any(glyph => glyph.x < 0) { return false }
  for i, glyph in right.base {
    blank = if last == 0 and i == 0 { clusters[0].base[0].class.blank_start } else { 0 }
    if glyph.x + min(blank, glyph.width) < 0 { return false }
  }

  for at, left in reverse placed[..last] {
    for i, a in left.base {
      is_neighbor = at == last - 1 and i == left.base.size - 1
      allowed = if is_neighbor { min(clusters[at].base[i].class.overhang_end, a.width) } else { 0 }
      if right.base.any(b => overlap(a, b) > 0) { return false }
      if right.reading.any(b => overlap(a, b) > allowed) { return false }
    }

    for i, b in right.base {
      is_neighbor = at == last - 1 and i == 0
      allowed = if is_neighbor {
        min(clusters[last].base[i].class.overhang_start, b.width)
      } else {
        0
      }

      if left.reading.any(a => overlap(a, b) > allowed) { return false }
    }

    for b in right.reading {
      if left.reading.any(a => overlap(a, b) > -rules.reading_gap) { return false }
    }
  }

  true
}

fn overlap(left: PlacedGlyph, right: PlacedGlyph) -> Int { left.x + left.width - right.x }

// Places clusters on a line that has no end. They slide in from further back than any blank goes.
fn model_row(clusters: [Cluster], rules: Rules) -> List<PlacedCluster> {
  var placed = List<PlacedCluster>(), x = -10
  for cluster in clusters {
    placed.push(model_cluster(cluster, x, rules))
    while not is_allowed(clusters, placed, rules) {
      x += 1
      placed[placed.size - 1] = model_cluster(cluster, x, rules)
    }
  }

  placed
}

fn model_width(clusters: [Cluster], placed: [PlacedCluster]) -> Int {
  var width = 0
  for at, latest in placed {
    cluster = clusters[at]
    for glyph in latest.reading { width = max(width, glyph.x + glyph.width) }
    for i, glyph in latest.base {
      if cluster.reading.is_empty() and cluster.base[i].class.may_hang { continue }
      width = max(width, glyph.x + glyph.width)
    }
  }

  width
}

// For each base character on an unjustified line, in order, whether it counts toward being flush.
fn model_counted(line: Line, clusters: [Cluster], line_width: Int) -> List<Bool> {
  var needs_room = List<Bool>()
  for at, cluster in clusters {
    for i, glyph in line.clusters[at].base {
      class = cluster.base[i].class
      is_kept_in = class.hangs_only_when_it_must and glyph.x + glyph.width <= line_width
      needs_room.push(cluster.reading.size > 0 or not class.may_hang or is_kept_in)
    }
  }

  List.filled_by(needs_room.size, at => needs_room[at..].has(true))
}

fn model_reach(line: Line, counts: [Bool]) -> Int {
  var reach = 0
  for glyph in line.reading_tier() { reach = max(reach, glyph.x + glyph.width) }
  for at, glyph in line.base_tier() {
    if counts[at] { reach = max(reach, glyph.x + glyph.width) }
  }

  reach
}

fn model_takes_room(unjustified: PlacedCluster) -> Bool {
  unjustified.reading.size > 0 or unjustified.base.any(glyph => glyph.x + glyph.width > 0)
}

fn gap_before(placed: [PlacedCluster], at: Int) -> Int {
  before = placed[at - 1].base
  -overlap(before[before.size - 1], placed[at].base[0])
}

fn model_justified(unjustified: Line, clusters: [Cluster], line_width: Int, rules: Rules) -> Line {
  counts = model_counted(unjustified, clusters, line_width)
  var open = List<Int>()
  for at in 1..clusters.size {
    before = clusters[at - 1].base
    may_stretch = before[before.size - 1].class.may_stretch_after
      and clusters[at].base[0].class.may_stretch_before
    follows_something = unjustified.clusters[..at].any(model_takes_room)
    is_counted = counts[clusters[..at].sum(cluster => cluster.base.size)]
    if may_stretch and follows_something and is_counted { open.push(at) }
  }

  var line = copy unjustified, least = List.filled(clusters.size, 0), turn = 0
  while model_reach(line, counts) != line_width {
    if open.is_empty() { return unjustified }
    raised = open[turn % open.size]
    least[raised] += 1
    if rules.max_spacing is some(limit) and least[raised] > limit { return unjustified }
    turn += 1

    // A larger least size only rules places out, so each cluster slides on from where it was.
    var has_moved = false
    for at in raised..clusters.size {
      while gap_before(line.clusters, at) < least[at]
          or (has_moved and not is_allowed(clusters, line.clusters[..at + 1], rules)) {
        for edit glyph in line.clusters[at].base { glyph.x += 1 }
        for edit glyph in line.clusters[at].reading { glyph.x += 1 }
        has_moved = true
      }
    }
  }

  spacing = least.max() else 0
  Line { ..line, width: model_width(clusters, line.clusters), spacing }
}

fn model_layout(clusters: [Cluster], line_width: Int, rules: Rules) -> List<Line> {
  var lines = List<Line>(), start = 0
  while start < clusters.size {
    ends = List.filled_by(clusters.size - start, at => start + at + 1)
    breaks = ends.filter(end => {
      if end == clusters.size { return true }
      before = clusters[end - 1].base
      before[before.size - 1].class.may_end_line and clusters[end].base[0].class.may_begin_line
    })

    row = model_row(clusters[start..], rules)
    widths = List.filled_by(row.size + 1, count => model_width(clusters[start..], row[..count]))
    is_forced = rules.may_force_breaks and breaks.all(end => widths[end - start] > line_width)
    candidates = if is_forced { ends } else { breaks }
    best = candidates.last_where(end => widths[end - start] <= line_width)
      else fail TooWide { start, end: candidates[0], width: widths[candidates[0] - start] }

    var line = Line { start, clusters: row[..best - start], width: widths[best - start] }
    if rules.is_justified and best < clusters.size {
      line = model_justified(line, clusters[start..best], line_width, rules)
    }

    lines.push(line)
    start = best
  }

  lines
}

// Returns the lines, or none if the paragraph was rightly refused.
fn compare(samples: [Sample], line_width: ruby.Length, rules: Rules) -> List<Line>? {
  clusters = List.filled_by(samples.size, at => samples[at].cluster(at))
  expected = model_layout(clusters, line_width, rules) catch problem {
    expect ruby.lay_out(clusters, line_width, rules) fails problem
    return none
  }

  expect ruby.lay_out(clusters, line_width, rules) == expected
  expected
}

type ShortSample = Sample where it.base.size <= 3 and it.reading.size <= 5
type Samples = List<ShortSample> where it.size <= 8

test "a layout agrees with the model" (
  samples: Samples,
  line_width: LineWidth,
  rules: Rules,
  reading_gap: Small,
) {
  _ = compare(samples, line_width, Rules { ..rules, reading_gap })
}

fn random_sample(edit rng: random.Rng, max_base: Size = 3, max_reading: Size = 5) -> Sample {
  base = List.filled_by(1 + rng.below(max_base), _ => Character {
    width: rng.below(7),
    overhang_start: rng.below(8),
    overhang_end: rng.below(8),
    kind: Kind.all[rng.below(Kind.all.size)],
  })

  reading_size = if rng.below(3) == 0 { 0 } else { 1 + rng.below(max_reading) }
  reading: List<Small> = List.filled_by(reading_size, _ => rng.below(10))
  Sample { base, reading, alignment: Alignment.all.get(rng.below(9)) }
}

fn random_rules(edit rng: random.Rng) -> Rules {
  Rules {
    alignment: Alignment.all[rng.below(3)],
    reading_gap: rng.below(3),
    may_force_breaks: rng.below(2) == 0,
  }
}

test "crowded paragraphs agree with the model" {
  var rng = random.new(4051), wrapped = 0, refused = 0
  for _ in 0..1000 {
    samples = List.filled_by(8, _ => random_sample(edit rng))
    rules = random_rules(edit rng)
    match compare(samples, rng.below(121), rules) {
      some(lines) => if lines.size > 1 { wrapped += 1 }
      none => refused += 1
    }
  }

  // Both outcomes have to be common, or this test shows little.
  expect wrapped > 400 and refused > 100
}

// Now and then a cluster is as long as a German word under its gloss.
fn long_paragraph(edit rng: random.Rng) -> List<Sample> {
  List.filled_by(120, _ => if rng.below(20) == 0 {
    random_sample(edit rng, 24, 32)
  } else {
    random_sample(edit rng)
  })
}

test "lines of a real length agree with the model" {
  var rng = random.new(1915), sizes = List<Int>()
  for _ in 0..60 {
    samples = long_paragraph(edit rng)
    rules = random_rules(edit rng)
    lines = compare(samples, 250 + rng.below(1000), rules) else continue
    sizes += lines.map(line => line.clusters.size)
  }

  expect sizes.count(size => 15 <= size <= 50) > 100 and sizes.count(size => size > 50) > 10
}

test "long runs with no break, as in a URL, agree with the model" {
  var rng = random.new(3986), forced = 0, refused = 0
  for _ in 0..60 {
    var samples = long_paragraph(edit rng)
    run_start = rng.below(40)
    run_end = run_start + 20 + rng.below(60)
    for at in run_start..run_end { samples[at].base[0].kind = :closing }

    rules = random_rules(edit rng)
    match compare(samples, 250 + rng.below(750), rules) {
      some(lines) => forced += lines.count(
        line => line.clusters.size >= 15 and run_start <= line.end() < run_end
      )
      none => refused += 1
    }
  }

  expect forced > 15 and refused > 15
}

// Lets more characters hang, and draws the parts of each class that only justifying reads.
fn for_justifying(edit rng: random.Rng, take samples: List<Sample>) -> List<Sample> {
  for edit sample in samples {
    for edit character in sample.base {
      if rng.below(4) == 0 { character.kind = :space }
      character.hangs_only_when_it_must = rng.below(2) == 0
      character.may_stretch_before = rng.below(6) > 0
      character.may_stretch_after = rng.below(6) > 0
    }
  }

  samples
}

fn justifying_rules(edit rng: random.Rng) -> Rules {
  max_spacing: ruby.Length? = if rng.below(3) == 0 { rng.below(12) } else { none }
  Rules { ..random_rules(edit rng), is_justified: true, max_spacing }
}

test "crowded paragraphs are justified as the model says" {
  var rng = random.new(1927), spacings = List<ruby.Length?>()
  for _ in 0..1000 {
    drawn = List.filled_by(8, _ => random_sample(edit rng))
    samples = for_justifying(edit rng, drawn)
    rules = justifying_rules(edit rng)
    lines = compare(samples, rng.below(121), rules) else continue
    spacings += lines[..lines.size - 1].map(line => line.spacing)
  }

  // Lines that are left short, are already flush and are widened all have to be common.
  expect spacings.count(spacing => spacing is none) > 100
  expect spacings.count(spacing => spacing == 0) > 20
  expect spacings.count(spacing => spacing is some(size) and size > 0) > 400
}

test "lines of a real length are justified as the model says" {
  var rng = random.new(1892), widened = 0
  for _ in 0..20 {
    drawn = long_paragraph(edit rng)
    samples = for_justifying(edit rng, drawn)
    rules = justifying_rules(edit rng)
    lines = compare(samples, 250 + rng.below(500), rules) else continue
    widened += lines.count(line => line.clusters.size >= 15 and (line.spacing else 0) > 0)
  }

  expect widened > 30
}

// Gives most characters a blank, which may be wider than they are.
fn with_blanks(edit rng: random.Rng, take samples: List<Sample>) -> List<Sample> {
  for edit sample in samples {
    for edit character in sample.base { character.blank_start = rng.below(6) }
  }

  samples
}

test "blanks are trimmed as the model says" {
  var rng = random.new(1922), trimmed = 0, held_back = 0, widened = 0, refused = 0
  for _ in 0..2000 {
    var samples = List.filled_by(8, _ => random_sample(edit rng, max_reading: 2))
    samples = for_justifying(edit rng, samples)
    samples = with_blanks(edit rng, samples)
    rules = if rng.below(2) == 0 { justifying_rules(edit rng) } else { random_rules(edit rng) }
    lines = compare(samples, rng.below(61), rules) else {
      refused += 1
      continue
    }

    for line in lines {
      first = samples[line.start].base[0]
      x = line.clusters[0].base[0].x
      if x >= 0 { continue }
      if x == -min(first.blank_start, first.width) { trimmed += 1 } else { held_back += 1 }
      if (line.spacing else 0) > 0 { widened += 1 }
    }
  }

  // Each outcome has to be common, including a reading that leaves part of a blank untrimmed.
  expect trimmed > 1000 and held_back > 100 and widened > 200 and refused > 400
}

// Makes a third of the characters all blank, and gives another third no width.
fn with_little_room(edit rng: random.Rng, take samples: List<Sample>) -> List<Sample> {
  for edit sample in samples {
    for edit character in sample.base {
      match rng.below(3) {
        0 => character.blank_start = character.width
        1 => character.width = 0
        else => {}
      }
    }

    if rng.below(2) == 0 { sample.reading.clear() }
  }

  samples
}

test "lines that begin with clusters that take no room are justified as the model says" {
  var rng = random.new(8203), after_one = 0, after_several = 0, left_short = 0
  for _ in 0..2000 {
    var samples = List.filled_by(12, _ => random_sample(edit rng, max_base: 2, max_reading: 2))
    samples = for_justifying(edit rng, samples)
    samples = with_little_room(edit rng, samples)
    rules = justifying_rules(edit rng)
    lines = compare(samples, rng.below(41), rules) else continue
    for line in lines[..lines.size - 1] {
      skipped = line.clusters.find_where(model_takes_room) else line.clusters.size
      if skipped == 0 or line.spacing == 0 { continue }
      if line.spacing is none {
        left_short += 1
      } else if skipped == 1 {
        after_one += 1
      } else {
        after_several += 1
      }
    }
  }

  // Lines that are widened after one such cluster or several, or left short, all have to be common.
  expect after_one > 150 and after_several > 30 and left_short > 30
}
