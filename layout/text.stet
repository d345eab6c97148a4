// What the user supplies: measured text, and the rules for setting it.

// Lengths have 32 bits, as font metrics do, which leaves room to add them up exactly.
pub const max_length = 0xffff_ffff

// A distance along a line, in any unit that's fine enough to round to, such as 1/64 of a pixel.
pub type Length = Int where 0 <= it <= max_length

// One character as a reader sees it, with any accents. Its text is only passed through.
pub data Glyph { text: Text, width: Length }

// What to do when a reading and its base differ in width. They share a center in every case.
// Spreading puts equal spaces between the glyphs, and half as much at each end.
pub type Alignment =
  | center       // Neither is spread.
  | spread       // A short reading is spread over its base.
  | spread_both  // As spread, and a short base is also spread under its reading.

// Base characters and the reading that they share, if any. A cluster is never split.
pub data Cluster { base: List<Glyph>, reading: List<Glyph> = [] } where base.size > 0

pub fn total_width(glyphs: [Glyph]) -> Int { glyphs.sum(glyph => glyph.width) }
