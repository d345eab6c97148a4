// A caller's mistake has to panic, since any answer would silently lose or misplace text.

import ruby { Class, Cluster, Glyph, Length, Rules }
import sim
import tasks

fn panics(call: concurrent fn()) -> Bool {
  sim.allow_panics(1)
  tasks.isolated(() => call()) catch stop { return stop.reason is :panic }
  false
}

fn glyphs(count: Size) -> List<Glyph> { List.filled(count, Glyph { text: "字", width: 20 }) }

test "per_character panics unless there's one reading for each character" {
  characters = each(0..4)
  readings = each(0..4)
  expect panics(() => {
    _ = ruby.per_character(glyphs(characters), List.filled(readings, glyphs(1)))
  }) == (readings != characters)
}

test "an empty base panics, however the cluster is made" {
  base = glyphs(each(0, 1))
  reading = glyphs(each(0, 2))
  expect panics(() => { _ = ruby.whole_word(base, reading) }) == base.is_empty()
  expect panics(() => { _ = Cluster { base, reading } }) == base.is_empty()
}

test "a length that's out of range panics wherever it's given, and Length.of refuses it" {
  (length, is_mistake) = each((-1, true), (0, false), (0xffff_ffff, false), (0x1_0000_0000, true))
  expect (Length.of(length) is none) == is_mistake
  expect panics(() => { _ = Glyph { text: "字", width: length } }) == is_mistake
  expect panics(() => { _ = Class { overhang_start: length } }) == is_mistake
  expect panics(() => { _ = Class { overhang_end: length } }) == is_mistake
  expect panics(() => { _ = Class { blank_start: length } }) == is_mistake
  expect panics(() => { _ = Rules { reading_gap: length } }) == is_mistake
  expect panics(() => { _ = Rules { max_spacing: length } }) == is_mistake
  expect panics(() => { _ = ruby.lay_out([], length) }) == is_mistake
}
