// Sets ruby: small readings or glosses above base characters.

pub module

import ./layout/line
import ./layout/placed
import ./layout/text

pub const max_length = text.max_length

pub type Length = text.Length
pub type Class = text.Class
pub type Glyph = text.Glyph
pub type Alignment = text.Alignment
pub type Cluster = text.Cluster
pub type Rules = text.Rules

pub type PlacedGlyph = placed.PlacedGlyph
pub type PlacedCluster = placed.PlacedCluster
pub type Line = line.Line
