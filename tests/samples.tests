// Draws the random paragraphs and rules that agreement.tests lays out. A change to the order of the
// draws changes what each seed gives.

import random
import ruby { Alignment, Class, Cluster, Glyph, Rules }

// Small lengths make ties and exact fits common.
pub type Small = Int where 0 <= it <= 9

// Most characters allow a break, or few paragraphs could be set at all.
pub type Kind = letter | ideograph | digit | opening | closing | space

pub data Character {
  width: Small,
  overhang_start: Small,
  overhang_end: Small,
  kind: Kind,
  hangs_only_when_it_must: Bool = false,
  may_stretch_before: Bool = true,
  may_stretch_after: Bool = true,
  blank_start: Small = 0,
}

pub data Sample { base: List<Character>, reading: List<Small>, alignment: Alignment? }
  where base.size > 0

fn Character.glyph(self, text: Str) -> Glyph {
  class = Class {
    overhang_start: @overhang_start,
    overhang_end: @overhang_end,
    may_begin_line: @kind is not :closing,
    may_end_line: @kind is not :opening,
    may_hang: @kind is :space,
    hangs_only_when_it_must: @hangs_only_when_it_must,
    may_stretch_before: @may_stretch_before,
    may_stretch_after: @may_stretch_after,
    blank_start: @blank_start,
  }

  Glyph { text, width: @width, class }
}

// Each glyph has a text of its own, so that a swap would show.
pub fn Sample.cluster(self, number: Int) -> Cluster {
  Cluster {
    base: List.filled_by(@base.size, at => @base[at].glyph("B{number}.{at}")),
    reading: List.filled_by(@reading.size, at => Glyph {
      text: "r{number}.{at}",
      width: @reading[at],
    }),
    alignment: @alignment,
  }
}

pub fn random_sample(edit rng: random.Rng, max_base: Size = 3, max_reading: Size = 5) -> Sample {
  base = List.filled_by(1 + rng.below(max_base), _ => Character {
    width: rng.below(7),
    overhang_start: rng.below(8),
    overhang_end: rng.below(8),
    kind: Kind.all[rng.below(Kind.all.size)],
  })

  reading_size = if rng.below(3) == 0 { 0 } else { 1 + rng.below(max_reading) }
  reading: List<Small> = List.filled_by(reading_size, _ => rng.below(10))
  Sample { base, reading, alignment: Alignment.all.get(rng.below(9)) }
}

// Now and then a cluster is as long as a German word under its gloss.
pub fn long_paragraph(edit rng: random.Rng) -> List<Sample> {
  List.filled_by(120, _ => if rng.below(20) == 0 {
    random_sample(edit rng, 24, 32)
  } else {
    random_sample(edit rng)
  })
}

// Lets more characters hang, and draws the parts of each class that only justifying reads.
pub fn for_justifying(edit rng: random.Rng, take samples: List<Sample>) -> List<Sample> {
  for edit sample in samples {
    for edit character in sample.base {
      if rng.below(4) == 0 { character.kind = :space }
      character.hangs_only_when_it_must = rng.below(2) == 0
      character.may_stretch_before = rng.below(6) > 0
      character.may_stretch_after = rng.below(6) > 0
    }
  }

  samples
}

// Gives most characters a blank, which may be wider than they are.
pub fn with_blanks(edit rng: random.Rng, take samples: List<Sample>) -> List<Sample> {
  for edit sample in samples {
    for edit character in sample.base { character.blank_start = rng.below(6) }
  }

  samples
}

// Makes a third of the characters all blank, and gives another third no width.
pub fn with_little_room(edit rng: random.Rng, take samples: List<Sample>) -> List<Sample> {
  for edit sample in samples {
    for edit character in sample.base {
      match rng.below(3) {
        0 => character.blank_start = character.width
        1 => character.width = 0
        else => {}
      }
    }

    if rng.below(2) == 0 { sample.reading.clear() }
  }

  samples
}

pub fn random_rules(edit rng: random.Rng) -> Rules {
  Rules {
    alignment: Alignment.all[rng.below(3)],
    reading_gap: rng.below(3),
    may_force_breaks: rng.below(2) == 0,
  }
}

pub fn justifying_rules(edit rng: random.Rng) -> Rules {
  max_spacing: ruby.Length? = if rng.below(3) == 0 { rng.below(12) } else { none }
  Rules { ..random_rules(edit rng), is_justified: true, max_spacing }
}
