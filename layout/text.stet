// What the user supplies: measured text, and the rules for setting it.

import ../promises/placement { solid_width }

// Lengths have 32 bits, as font metrics do, which leaves room to add them up exactly.
pub const max_length = 0xffff_ffff

// A distance along a line, in any unit that's fine enough to round to, such as 1/64 of a pixel.
pub type Length = Int where 0 <= it <= max_length

// How a kind of base character behaves. The default suits kanji, which no neighbor may overhang.
pub data Class {
  // How far the reading before this character may lean over its start, and the reading after it
  // over its end. An amount beyond the character's width counts as that width.
  overhang_start: Length = 0,
  overhang_end: Length = 0,
  may_begin_line: Bool = true,  // False for a closing bracket or a full stop.
  may_end_line: Bool = true,    // False for an opening bracket.

  // Whether this character needs no room when it ends a line, like a space between words. It's
  // still placed, perhaps past the line's end. A character that has a reading never hangs.
  may_hang: Bool = false,

  // Whether justifying keeps this character inside the line if it fits there, as with a comma. It
  // only matters if the character may hang.
  hangs_only_when_it_must: Bool = false,

  // Whether justifying may widen the gap between this character and the cluster on that side.
  may_stretch_before: Bool = true,
  may_stretch_after: Bool = true,

  // How much of this character's start is blank, as half of an opening bracket is. If it begins a
  // line, that much goes before the line's start. An amount beyond its width counts as that width.
  blank_start: Length = 0,
}

// One character as a reader sees it, with any accents. Its text is only passed through, and its
// class only matters in a base.
pub data Glyph { text: Text, width: Length, class: Class = Class {} }

// What to do when a reading and its base differ in width. They share a center in every case.
// Spreading puts equal spaces between the glyphs, and half as much at each end.
pub type Alignment =
  | center       // Neither is spread.
  | spread       // A short reading is spread over its base.
  | spread_both  // As spread, and a short base is also spread under its reading.

// Base characters and the reading that they share, if any. A cluster is never split.
pub data Cluster {
  base: List<Glyph>,
  reading: List<Glyph> = [],
  alignment: Alignment? = none,  // This overrides the alignment in Rules.
} where base.size > 0

pub fn Cluster.has_reading(self) -> Bool { @reading.size > 0 }

// The base characters that a cluster's neighbors meet.
pub fn Cluster.first(self) -> read Glyph { @base[0] }
pub fn Cluster.last(self) -> read Glyph { @base[@base.size - 1] }

pub data Rules {
  alignment: Alignment = :center,
  reading_gap: Length = 0,  // The least space between two readings.

  // If the classes leave no way to end a line, this ends it after the last cluster that fits, where
  // the layout would otherwise fail. It never splits a cluster.
  may_force_breaks: Bool = false,

  // Whether to widen the gaps in every line but the last, so that it ends exactly at the line
  // width.
  is_justified: Bool = false,
  max_spacing: Length? = none,  // A line that would need more spacing is left unjustified.
}

pub fn total_width(glyphs: [Glyph]) -> Int {
  checked_width(glyphs) else panic("a tier's width doesn't fit in an Int")
}

// Returns none if the total overflows. A `sum` would panic inside its loop, which is too deep for
// the proof of `layout_never_panics` to follow.
fn checked_width(glyphs: [Glyph]) -> Int? {
  claim if result is some(total) {
    total == solid_width(glyphs)
  } else {
    solid_width(glyphs) > Int.max_value()
  }

  claim never panics

  var total = 0
  for glyph in glyphs { total = try total.checked_add(glyph.width) }

  total
}
