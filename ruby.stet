// Sets ruby: small readings or glosses above base characters.

pub module

import ./layout/breaking
import ./layout/justify { justify }
import ./layout/line { set_line }
import ./layout/placed
import ./layout/text
import ./lemmas/later_text { later_text_is_ignored }
import ./lemmas/set_text_fits { all_of_a_line_fits }
import ./promises/justifying { is_justified_as_asked }
import ./promises/lines { covers, is_well_set }
import ./promises/placement { is_set_tight }
import ./promises/refusals { all_fit_before, is_rightly_refused }

pub const max_length = text.max_length

pub type Length = text.Length
pub type Class = text.Class
pub type Glyph = text.Glyph
pub type Alignment = text.Alignment
pub type Cluster = text.Cluster
pub type Rules = text.Rules

pub type PlacedGlyph = placed.PlacedGlyph
pub type PlacedCluster = placed.PlacedCluster
pub type Line = placed.Line
pub type TooWide = breaking.TooWide

// Text with no readings, which may break between any two characters whose classes allow it.
// Join what this and the next two functions return, with `+` or `+=`, to make a paragraph.
pub fn plain(base: [Glyph]) -> List<Cluster> {
  claim result.size == base.size
  claim every at, cluster in result {
    cluster.base == [base[at]] and cluster.reading.is_empty() and cluster.alignment is none
  }

  claim never panics

  base.map(glyph => Cluster { base: [glyph] })
}

// A word with one reading for each character, which may be empty. A line may break inside the word,
// and each reading then follows its own character.
pub fn per_character(base: [Glyph], readings: [List<Glyph>]) -> List<Cluster> {
  require readings.size == base.size
  claim result.size == base.size
  claim every at, cluster in result {
    cluster.base == [base[at]] and cluster.reading == readings[at] and cluster.alignment is none
  }

  claim never panics

  List.filled_by(base.size, at => Cluster { base: [base[at]], reading: readings[at] })
}

// A word with one reading for all of it. Neither is ever split.
pub fn whole_word(
  take base: List<Glyph>,
  take reading: List<Glyph>,
  alignment: Alignment? = none,
) -> List<Cluster> {
  require base.size > 0
  claim result.size == 1
  claim result[0].base == base and result[0].reading == reading and result[0].alignment == alignment
  claim never panics

  [Cluster { base, reading, alignment }]
}

// Breaks a paragraph into lines, each as full as the rules allow, and places both of its tiers.
// It fails if some text that can't be split is too wide for a line of its own.
pub fn lay_out(clusters: [Cluster], line_width: Length, rules: Rules = Rules {}) -> List<Line>
    fails TooWide {
  claim if succeeds { covers(result, clusters.size) }
  claim if succeeds {
    every line in result { is_well_set(line, clusters, line_width, rules) }
  }

  claim if succeeds {
    every line in result { is_justified_as_asked(line, clusters, line_width, rules) }
  }

  claim if succeeds {
    every line in result { is_set_tight(line.clusters[0], clusters[line.start]) }
  }

  claim if fails TooWide(problem) { is_rightly_refused(clusters, problem, line_width, rules) }
  claim if fails TooWide(problem) { all_fit_before(clusters, problem.start, line_width, rules) }

  claim terminates

  var lines = List<Line>(), start: Size = 0
  while start < clusters.size {
    // A refusal starts where its line would, so it names the first text that doesn't fit.
    invariant all_fit_before(clusters, start, line_width, rules)

    var line = set_line(clusters, start, line_width, rules)
    proof all_of_a_line_fits(line, clusters, line_width, rules)
    end = line.end()
    if rules.is_justified and end < clusters.size {
      spec unjustified = line.clusters
      proof later_text_is_ignored(unjustified, line.width, clusters, start, line_width, rules)
      line = justify(line, clusters[start..end], line_width, rules)
      proof later_text_is_ignored(line.clusters, line.width, clusters, start, line_width, rules)
    }

    start = end
    lines.push(line)
  }

  lines
}
