// What follows from the claims on `lay_out`, in terms of what would harm a reader.

import ./layout/bounds { glyph_count }
import ./layout/breaking { TooWide }
import ./layout/fitting { tail_fits }
import ./layout/line { Line }
import ./layout/placed { PlacedCluster, PlacedGlyph }
import ./layout/raising { raises_add_up }
import ./layout/settled { breaks_agree, refusal_carries_over, refusal_is_first }
import ./layout/text { Cluster, Glyph, Length, Rules }
import ./promises/justifying { least_sizes }
import ./promises/lines { covers, is_legal }
import ./promises/placement {
  bases_of, end_of, is_before, is_row_of, is_tier_at, is_well_placed, readings_of, room_before,
  solid_width,
}
import ./promises/refusals { is_rightly_refused }
import ./ruby

// Whoever draws a line's two tiers draws all of its text, in order, with no glyph on top of
// another and no reading outside the line.
pub proof fn tiers_are_legible(line: Line, given: [Cluster], line_width: Int, rules: Rules) {
  require is_well_placed(line.clusters, given, line_width, rules)

  spec text = given[..line.clusters.size]

  claim is_row_of(line.base_tier(), text.flat_map(cluster => cluster.base))
  claim is_row_of(line.reading_tier(), text.flat_map(cluster => cluster.reading))
  claim every glyph in line.reading_tier() { 0 <= glyph.x and end_of(glyph) <= line_width }

  bases_form_a_row(line.clusters, given, line.clusters.size, line_width, rules)
  readings_form_a_row(line.clusters, given, line.clusters.size, line_width, rules)
}

// Trimming puts no ink in the margin. Only a line's first character can start there, and by no more
// than its class says is blank.
pub proof fn margin_has_no_ink(line: Line, given: [Cluster], line_width: Int, rules: Rules) {
  require is_well_placed(line.clusters, given, line_width, rules)
  claim every i, cluster in line.clusters {
    every k, glyph in cluster.base {
      glyph.x >= if i == 0 and k == 0 { -given[0].base[0].class.blank_start } else { 0 }
    }
  }
}

// A tier that isn't spread has no holes. One that's spread has no space that stands out, and its
// margin is half a space, apart from rounding.
pub proof fn spacing_is_even(
  placed: [PlacedGlyph],
  given: [Glyph],
  x: Int,
  box_width: Int,
  is_spread: Bool,
  i: Int,
  j: Int,
) {
  require is_tier_at(placed, given, x, box_width, is_spread), box_width >= solid_width(given)
  require is_row_of(placed, given), 0 < i < placed.size, 0 < j < placed.size

  spec space = placed[i].x - end_of(placed[i - 1])
  spec other_space = placed[j].x - end_of(placed[j - 1])

  claim space - other_space <= 1
  claim if is_spread { 0 <= space - 2 * (placed[0].x - x) <= 3 } else { space == 0 }

  room_grows_evenly(i, j, given.size, box_width - solid_width(given), is_spread)
}

// Every raise goes to an open gap, and no gap's least size stands out. If two differ, it's by one
// unit, and the earlier gap has it.
pub proof fn raises_are_even(is_open: [Bool], raises: Int, i: Int, j: Int) {
  require raises >= 0, 0 <= i <= j < is_open.size

  spec sizes = least_sizes(is_open, raises)

  claim if is_open.has(true) { sizes.sum() == raises }
  claim if not is_open[i] { sizes[i] == 0 }
  claim if is_open[i] and is_open[j] { 0 <= sizes[i] - sizes[j] <= 1 }

  raises_add_up(is_open, raises, is_open.size)
}

// A refused paragraph couldn't have been set at all, even by ending its earlier lines elsewhere.
// Whatever lines hold it, one of them breaks a rule.
pub proof fn refusal_is_unavoidable(
  clusters: [Cluster],
  problem: TooWide,
  lines: [Line],
  line_width: Int,
  rules: Rules,
) {
  require is_rightly_refused(clusters, problem, line_width, rules), covers(lines, clusters.size)
  claim not every line in lines { is_legal(line, clusters, line_width, rules) }

  line = lines[line_holding(lines, clusters.size, problem.start, 0)]
  if is_legal(line, clusters, line_width, rules) {
    tail_fits(line, clusters, problem.start, problem.end, line_width, rules)
  }
}

// A paragraph has the same text on each line, or the same refusal, whether or not it's justified.
pub fn justifying_moves_no_text(clusters: [Cluster], line_width: Length, rules: Rules) -> Bool {
  claim result

  ragged = Rules { ..rules, is_justified: false, max_spacing: none }
  lines = ruby.lay_out(clusters, line_width, rules) catch problem {
    proof refusal_carries_over(problem, clusters, line_width, rules, ragged)
    ragged_lines = ruby.lay_out(clusters, line_width, ragged) catch ragged_problem {
      // Both refusals are right under both sets of rules.
      proof refusal_carries_over(ragged_problem, clusters, line_width, ragged, rules)

      // Each names the first text that doesn't fit, so neither can start after the other.
      proof {
        refusal_is_first(problem, ragged_problem, clusters, line_width, rules)
        refusal_is_first(ragged_problem, problem, clusters, line_width, ragged)
      }

      return problem == ragged_problem
    }

    proof refusal_is_unavoidable(clusters, problem, ragged_lines, line_width, ragged)
    return false
  }

  ragged_lines = ruby.lay_out(clusters, line_width, ragged) catch problem {
    // This refusal would be right under the other rules too, and yet they set the paragraph.
    proof refusal_carries_over(problem, clusters, line_width, ragged, rules)
    proof refusal_is_unavoidable(clusters, problem, lines, line_width, rules)
    return false
  }

  proof breaks_agree(lines, ragged_lines, lines.size, clusters, line_width, rules, ragged)
  lines.size == ragged_lines.size and every i, line in lines {
    line.start == ragged_lines[i].start and line.clusters.size == ragged_lines[i].clusters.size
  }
}

// The other claims would all hold of a layout that crashed. Only a paragraph with more glyphs than
// this can be too long for an Int.
pub fn layout_never_panics(clusters: [Cluster], line_width: Length, rules: Rules) {
  proved require glyph_count(clusters) <= 2_000_000_000
  claim never panics

  _ = ruby.lay_out(clusters, line_width, rules)
}

// The index of the line that holds a cluster, searching from the line at `from`.
spec fn line_holding(lines: [Line], count: Int, cluster: Int, from: Int) -> Int {
  require covers(lines, count), 0 <= from < lines.size, lines[from].start <= cluster < count
  decreases lines.size - from
  claim 0 <= result < lines.size
  claim lines[result].start <= cluster < lines[result].start + lines[result].clusters.size

  if cluster < lines[from].start + lines[from].clusters.size { return from }
  line_holding(lines, count, cluster, from + 1)
}

proof fn room_grows_evenly(i: Int, j: Int, count: Int, spare: Int, is_spread: Bool) {
  require 0 < i < count, 0 < j < count, spare >= 0

  spec step = room_before(i, count, spare, is_spread) - room_before(i - 1, count, spare, is_spread)
  spec other_step =
    room_before(j, count, spare, is_spread) - room_before(j - 1, count, spare, is_spread)

  claim step - other_step <= 1
  claim if is_spread {
    0 <= step - 2 * room_before(0, count, spare, is_spread) <= 3
  } else {
    step == 0
  }
}

proof fn bases_form_a_row(
  placed: [PlacedCluster],
  given: [Cluster],
  count: Int,
  line_width: Int,
  rules: Rules,
) {
  require is_well_placed(placed, given, line_width, rules), 0 <= count <= placed.size

  spec row = bases_of(placed[..count])

  claim is_row_of(row, given[..count].flat_map(cluster => cluster.base))
  claim every later in count..placed.size { is_before(row, placed[later].base, 0) }

  if count > 0 {
    last = count - 1
    bases_form_a_row(placed, given, last, line_width, rules)
  }
}

proof fn readings_form_a_row(
  placed: [PlacedCluster],
  given: [Cluster],
  count: Int,
  line_width: Int,
  rules: Rules,
) {
  require is_well_placed(placed, given, line_width, rules), 0 <= count <= placed.size

  spec row = readings_of(placed[..count])

  claim is_row_of(row, given[..count].flat_map(cluster => cluster.reading))
  claim every later in count..placed.size { is_before(row, placed[later].reading, 0) }
  claim every glyph in row { 0 <= glyph.x and end_of(glyph) <= line_width }

  if count > 0 {
    last = count - 1
    readings_form_a_row(placed, given, last, line_width, rules)
  }
}
