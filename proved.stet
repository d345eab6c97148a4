// What follows from the claims on `lay_out`, in terms of what would harm a reader.

import ./layout/breaking { TooWide }
import ./layout/placed { Line, PlacedGlyph }
import ./layout/text { Cluster, Glyph, Length, Rules }
import ./lemmas/flush_search { raises_add_up }
import ./lemmas/overflow { has_safe_size }
import ./lemmas/same_breaks { breaks_agree, refusal_carries_over, refusal_is_first }
import ./lemmas/set_text_fits { line_holding, tail_fits }
import ./lemmas/tiers { bases_form_a_row, readings_form_a_row, room_grows_evenly }
import ./promises/justifying { least_sizes }
import ./promises/lines { covers, is_legal }
import ./promises/placement { end_of, is_row_of, is_tier_at, is_well_placed, solid_width }
import ./promises/refusals { is_rightly_refused }
import ./promises/size_limit { glyph_count, max_glyph_count }
import ./ruby

// Whoever draws a line's two tiers draws all of its text, in order, with no glyph on top of
// another and no reading outside the line.
pub proof fn tiers_are_legible(line: Line, given: [Cluster], line_width: Int, rules: Rules) {
  require is_well_placed(line.clusters, given, line_width, rules)

  spec text = given[..line.clusters.size]

  claim is_row_of(line.base_tier(), text.flat_map(cluster => cluster.base))
  claim is_row_of(line.reading_tier(), text.flat_map(cluster => cluster.reading))
  claim every glyph in line.reading_tier() { 0 <= glyph.x and end_of(glyph) <= line_width }

  bases_form_a_row(line.clusters, given, line.clusters.size, line_width, rules)
  readings_form_a_row(line.clusters, given, line.clusters.size, line_width, rules)
}

// Trimming puts no ink in the margin. Only a line's first character can start there, and by no more
// than its class says is blank.
pub proof fn margin_has_no_ink(line: Line, given: [Cluster], line_width: Int, rules: Rules) {
  require is_well_placed(line.clusters, given, line_width, rules)
  claim every i, cluster in line.clusters {
    every k, glyph in cluster.base {
      glyph.x >= if i == 0 and k == 0 { -given[0].base[0].class.blank_start } else { 0 }
    }
  }
}

// A tier that isn't spread has no holes. One that's spread has no space that stands out, and its
// margin is half a space, apart from rounding.
pub proof fn spacing_is_even(
  placed: [PlacedGlyph],
  given: [Glyph],
  x: Int,
  box_width: Int,
  is_spread: Bool,
  i: Int,
  j: Int,
) {
  require is_tier_at(placed, given, x, box_width, is_spread), box_width >= solid_width(given)
  require is_row_of(placed, given), 0 < i < placed.size, 0 < j < placed.size

  spec space = placed[i].x - end_of(placed[i - 1])
  spec other_space = placed[j].x - end_of(placed[j - 1])

  claim space - other_space <= 1
  claim if is_spread { 0 <= space - 2 * (placed[0].x - x) <= 3 } else { space == 0 }

  room_grows_evenly(i, j, given.size, box_width - solid_width(given), is_spread)
}

// Every raise goes to an open gap, and no gap's least size stands out. If two differ, it's by one
// unit, and the earlier gap has it.
pub proof fn raises_are_even(is_open: [Bool], raises: Int, i: Int, j: Int) {
  require raises >= 0, 0 <= i <= j < is_open.size

  spec sizes = least_sizes(is_open, raises)

  claim if is_open.has(true) { sizes.sum() == raises }
  claim if not is_open[i] { sizes[i] == 0 }
  claim if is_open[i] and is_open[j] { 0 <= sizes[i] - sizes[j] <= 1 }

  raises_add_up(is_open, raises, is_open.size)
}

// A refused paragraph couldn't have been set at all, even by ending its earlier lines elsewhere.
// Whatever lines hold it, one of them breaks a rule.
pub proof fn refusal_is_unavoidable(
  clusters: [Cluster],
  problem: TooWide,
  lines: [Line],
  line_width: Int,
  rules: Rules,
) {
  require is_rightly_refused(clusters, problem, line_width, rules), covers(lines, clusters.size)
  claim not every line in lines { is_legal(line, clusters, line_width, rules) }

  line = lines[line_holding(lines, clusters.size, problem.start, 0)]
  if is_legal(line, clusters, line_width, rules) {
    tail_fits(line, clusters, problem.start, problem.end, line_width, rules)
  }
}

// A paragraph has the same text on each line, or the same refusal, whether or not it's justified.
pub fn justifying_moves_no_text(clusters: [Cluster], line_width: Length, rules: Rules) -> Bool {
  claim result

  ragged = Rules { ..rules, is_justified: false, max_spacing: none }
  lines = ruby.lay_out(clusters, line_width, rules) catch problem {
    proof refusal_carries_over(problem, clusters, line_width, rules, ragged)
    ragged_lines = ruby.lay_out(clusters, line_width, ragged) catch ragged_problem {
      // Both refusals are right under both sets of rules.
      proof refusal_carries_over(ragged_problem, clusters, line_width, ragged, rules)

      // Each names the first text that doesn't fit, so neither can start after the other.
      proof {
        refusal_is_first(problem, ragged_problem, clusters, line_width, rules)
        refusal_is_first(ragged_problem, problem, clusters, line_width, ragged)
      }

      return problem == ragged_problem
    }

    proof refusal_is_unavoidable(clusters, problem, ragged_lines, line_width, ragged)
    return false
  }

  ragged_lines = ruby.lay_out(clusters, line_width, ragged) catch problem {
    // This refusal would be right under the other rules too, and yet they set the paragraph.
    proof refusal_carries_over(problem, clusters, line_width, ragged, rules)
    proof refusal_is_unavoidable(clusters, problem, lines, line_width, rules)
    return false
  }

  proof breaks_agree(lines, ragged_lines, lines.size, clusters, line_width, rules, ragged)
  lines.size == ragged_lines.size and every i, line in lines {
    line.start == ragged_lines[i].start and line.clusters.size == ragged_lines[i].clusters.size
  }
}

// The other claims would all hold of a layout that crashed.
//
// A `never panics` can't have a condition, so the functions that need the size limit can't claim it
// for themselves. Instead the prover follows every path from here to `Pen.advance` and
// `total_width`, in one search of limited length. That depends on three things:
// - lemmas/overflow.stet, which has the bound. `fill` and `reach` cite its `step_fits_int`.
// - The helpers that need no limit, such as `place_cluster` and `find_open_gaps`, which claim
//   `never panics` so that the search can skip them.
// - `opaque` on the large terms, above all those in lemmas/filling.stet, so that it doesn't get
//   lost in them.
//
// If an edit loses the proof, the report may blame sums in pen.stet that haven't changed. First
// check that your new arithmetic really is within the bound. Then make any new term `opaque`, and
// move new code to a helper with its own `never panics`. Making `Pen.earliest_start` `inline` also
// shortens the search. To find the path that's at fault, prove a copy of this function that calls
// just `fill`, `set_line` or `justify`.
pub fn layout_never_panics(clusters: [Cluster], line_width: Length, rules: Rules) {
  proved require glyph_count(clusters) <= max_glyph_count
  claim never panics

  // The lemmas know the limit by this name.
  prove has_safe_size(clusters)
  _ = ruby.lay_out(clusters, line_width, rules)
}
