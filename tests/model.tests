// A slow model of the rules in README.md and NOTES.md, which shares none of the package's layout
// code. It tries every place where a line could end, and slides each cluster along the line, a unit
// at a time, until no pair of glyphs breaks a rule. agreement.tests compares the package with it.

import ruby { Cluster, Glyph, Line, PlacedCluster, PlacedGlyph, Rules, TooWide }

// Each line ends at the last legal break that fits. If there's none, it's forced or refused.
pub fn model_layout(clusters: [Cluster], line_width: Int, rules: Rules) -> List<Line> {
  var lines = List<Line>(), start = 0
  while start < clusters.size {
    ends = List.filled_by(clusters.size - start, at => start + at + 1)
    breaks = ends.filter(end => {
      if end == clusters.size { return true }
      before = clusters[end - 1].base
      before[before.size - 1].class.may_end_line and clusters[end].base[0].class.may_begin_line
    })

    row = model_row(clusters[start..], rules)
    widths = List.filled_by(row.size + 1, count => model_width(clusters[start..], row[..count]))
    is_forced = rules.may_force_breaks and breaks.all(end => widths[end - start] > line_width)
    candidates = if is_forced { ends } else { breaks }
    best = candidates.last_where(end => widths[end - start] <= line_width)
      else fail TooWide { start, end: candidates[0], width: widths[candidates[0] - start] }

    var line = Line { start, clusters: row[..best - start], width: widths[best - start] }
    if rules.is_justified and best < clusters.size {
      line = model_justified(line, clusters[start..best], line_width, rules)
    }

    lines.push(line)
    start = best
  }

  lines
}

// Places clusters on a line that has no end. They slide in from further back than any blank goes.
fn model_row(clusters: [Cluster], rules: Rules) -> List<PlacedCluster> {
  var placed = List<PlacedCluster>(), x = -10
  for cluster in clusters {
    placed.push(model_cluster(cluster, x, rules))
    while not is_allowed(clusters, placed, rules) {
      x += 1
      placed[placed.size - 1] = model_cluster(cluster, x, rules)
    }
  }

  placed
}

// Says whether the last of the placed clusters keeps the rules with all of the others.
fn is_allowed(clusters: [Cluster], placed: [PlacedCluster], rules: Rules) -> Bool {
  last = placed.size - 1
  right = placed[last]
  if right.reading.any(glyph => glyph.x < 0) { return false }
  for i, glyph in right.base {
    blank = if last == 0 and i == 0 { clusters[0].base[0].class.blank_start } else { 0 }
    if glyph.x + min(blank, glyph.width) < 0 { return false }
  }

  for at, left in reverse placed[..last] {
    for i, a in left.base {
      is_neighbor = at == last - 1 and i == left.base.size - 1
      allowed = if is_neighbor { min(clusters[at].base[i].class.overhang_end, a.width) } else { 0 }
      if right.base.any(b => overlap(a, b) > 0) { return false }
      if right.reading.any(b => overlap(a, b) > allowed) { return false }
    }

    for i, b in right.base {
      is_neighbor = at == last - 1 and i == 0
      allowed = if is_neighbor {
        min(clusters[last].base[i].class.overhang_start, b.width)
      } else {
        0
      }

      if left.reading.any(a => overlap(a, b) > allowed) { return false }
    }

    for b in right.reading {
      if left.reading.any(a => overlap(a, b) > -rules.reading_gap) { return false }
    }
  }

  true
}

fn overlap(left: PlacedGlyph, right: PlacedGlyph) -> Int { left.x + left.width - right.x }

// Aligns a cluster's two tiers, with the wider one starting at x.
fn model_cluster(cluster: Cluster, x: Int, rules: Rules) -> PlacedCluster {
  room = max(cluster.base.sum(glyph => glyph.width), cluster.reading.sum(glyph => glyph.width))
  (spreads_base, spreads_reading) = match cluster.alignment else rules.alignment {
    :center => (false, false)
    :spread => (false, true)
    :spread_both => (true, true)
  }

  PlacedCluster {
    base: model_tier(cluster.base, x, room, spreads_base),
    reading: model_tier(cluster.reading, x, room, spreads_reading),
  }
}

fn model_tier(glyphs: [Glyph], x: Int, room: Int, is_spread: Bool) -> List<PlacedGlyph> {
  count = glyphs.size
  spare = room - glyphs.sum(glyph => glyph.width)
  List.filled_by(count, at => {
    space = if is_spread and count > 1 {
      margin = spare / count / 2
      margin + (spare - 2 * margin) * at / (count - 1)
    } else {
      spare / 2
    }

    before = glyphs[..at].sum(glyph => glyph.width)
    PlacedGlyph { text: glyphs[at].text, x: x + before + space, width: glyphs[at].width }
  })
}

// How far a line reaches, without the characters that may hang.
fn model_width(clusters: [Cluster], placed: [PlacedCluster]) -> Int {
  var width = 0
  for at, latest in placed {
    cluster = clusters[at]
    for glyph in latest.reading { width = max(width, glyph.x + glyph.width) }
    for i, glyph in latest.base {
      if cluster.reading.is_empty() and cluster.base[i].class.may_hang { continue }
      width = max(width, glyph.x + glyph.width)
    }
  }

  width
}

// Raises each open gap by one unit in turn, until the line is flush or passes the limit.
fn model_justified(unjustified: Line, clusters: [Cluster], line_width: Int, rules: Rules) -> Line {
  counts = model_counted(unjustified, clusters, line_width)
  var open = List<Int>()
  for at in 1..clusters.size {
    before = clusters[at - 1].base
    may_stretch = before[before.size - 1].class.may_stretch_after
      and clusters[at].base[0].class.may_stretch_before
    follows_something = unjustified.clusters[..at].any(model_takes_room)
    is_counted = counts[clusters[..at].sum(cluster => cluster.base.size)]
    if may_stretch and follows_something and is_counted { open.push(at) }
  }

  var line = copy unjustified, least = List.filled(clusters.size, 0), turn = 0
  while model_reach(line, counts) != line_width {
    if open.is_empty() { return unjustified }
    raised = open[turn % open.size]
    least[raised] += 1
    if rules.max_spacing is some(limit) and least[raised] > limit { return unjustified }
    turn += 1

    // A larger least size only rules places out, so each cluster slides on from where it was.
    var has_moved = false
    for at in raised..clusters.size {
      while gap_before(line.clusters, at) < least[at]
          or (has_moved and not is_allowed(clusters, line.clusters[..at + 1], rules)) {
        for edit glyph in line.clusters[at].base { glyph.x += 1 }
        for edit glyph in line.clusters[at].reading { glyph.x += 1 }
        has_moved = true
      }
    }
  }

  spacing = least.max() else 0
  Line { ..line, width: model_width(clusters, line.clusters), spacing }
}

// For each base character on an unjustified line, in order, whether it counts toward being flush.
fn model_counted(line: Line, clusters: [Cluster], line_width: Int) -> List<Bool> {
  var needs_room = List<Bool>()
  for at, cluster in clusters {
    for i, glyph in line.clusters[at].base {
      class = cluster.base[i].class
      is_kept_in = class.hangs_only_when_it_must and glyph.x + glyph.width <= line_width
      needs_room.push(cluster.reading.size > 0 or not class.may_hang or is_kept_in)
    }
  }

  List.filled_by(needs_room.size, at => needs_room[at..].has(true))
}

// Where the farthest glyph that counts ends.
fn model_reach(line: Line, counts: [Bool]) -> Int {
  var reach = 0
  for glyph in line.reading_tier() { reach = max(reach, glyph.x + glyph.width) }
  for at, glyph in line.base_tier() {
    if counts[at] { reach = max(reach, glyph.x + glyph.width) }
  }

  reach
}

pub fn model_takes_room(unjustified: PlacedCluster) -> Bool {
  unjustified.reading.size > 0 or unjustified.base.any(glyph => glyph.x + glyph.width > 0)
}

fn gap_before(placed: [PlacedCluster], at: Int) -> Int {
  before = placed[at - 1].base
  -overlap(before[before.size - 1], placed[at].base[0])
}
