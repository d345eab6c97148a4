// Sets characters that take no room, in short paragraphs whose answers were worked out by hand.
// ␣ is a space that's all blank, and ∅ has no width.

import ruby { Class, Rules, lay_out }
import ./helpers {
  Classes, base, bases, hanging, justified, long_word, one, opening, plain, readings, word, wrap,
}

test "a space that has vanished doesn't indent a justified line" {
  expect bases(lay_out(plain("␣山川") + long_word(), 70, justified)[0]) == ([-20, 0, 50], 70, 30)
  expect bases(lay_out(plain("山川草␣木花空") + long_word(), 70, justified)[1])
    == ([-20, 0, 25, 50], 70, 5)
}

test "the limit goes by the gaps that are still open" {
  clusters = plain("␣山川") + long_word()
  expect bases(lay_out(clusters, 70, Rules { ..justified, max_spacing: 30 })[0])
    == ([-20, 0, 50], 70, 30)
  expect bases(lay_out(clusters, 70, Rules { ..justified, max_spacing: 29 })[0])
    == ([-20, 0, 20], 40, none)
}

test "a short line stays unjustified if nothing before any of its gaps takes room" {
  expect bases(lay_out(plain("␣山") + long_word(), 70, justified)[0]) == ([-20, 0], 20, none)

  // The long word only fits once it's trimmed, so nothing on the first line takes room.
  expect bases(lay_out(plain("␣∅∅") + word("␣紫陽花", ""), 70, justified)[0])
    == ([-20, 0, 0], 0, none)
}

test "characters of no width don't indent a justified line" {
  expect bases(lay_out(plain("∅山川草木"), 75, justified)[0]) == ([0, 0, 28, 55], 75, 8)
  expect bases(lay_out(plain("␣∅∅山川草木"), 75, justified)[0]) == ([-20, 0, 0, 0, 28, 55], 75, 8)
  expect bases(lay_out(word("␣∅", "") + plain("山川草木"), 75, justified)[0])
    == ([-20, 0, 0, 28, 55], 75, 8)
}

test "both of a space's gaps stretch in the middle of a line" {
  expect bases(lay_out(plain("山␣川") + long_word(), 70, justified)[0]) == ([0, 25, 50], 70, 5)
}

test "a second space takes room, alone or in a word" {
  clusters = each(plain("␣␣"), word("␣␣", "")) + plain("山川") + long_word()
  expect bases(lay_out(clusters, 70, justified)[0]) == ([-20, 0, 25, 50], 70, 5)
}

test "a space takes room if one unit of it is left" {
  space = one("␣", Class { blank_start: 19 })
  expect bases(lay_out(space + plain("山川") + long_word(), 70, justified)[0])
    == ([-19, 16, 50], 70, 15)
}

test "a reading after a space that has vanished stays at the line's start" {
  line = lay_out(plain("␣") + word("京", "きょう") + plain("川") + long_word(), 70, justified)[0]
  expect bases(line) == ([-20, 5, 50], 70, 25) and readings(line) == [0, 10, 20]
}

test "a cluster with a reading takes room, even if its base or its reading has no width" {
  line = lay_out(word("∅", "あ") + plain("山川") + long_word(), 70, justified)[0]
  expect bases(line) == ([5, 18, 50], 70, 13) and readings(line) == [0]

  unseen = ruby.whole_word(base("∅"), base("∅"))
  expect bases(lay_out(unseen + plain("山川") + long_word(), 70, justified)[0])
    == ([0, 15, 50], 70, 15)
}

test "a character of no width with the default class does all that README.md warns of" {
  expect bases(lay_out(plain("山川∅") + long_word(), 70, justified)[0]) == ([0, 35, 70], 70, 15)
  expect bases(lay_out(plain("山∅川草木"), 75, justified)[0]) == ([0, 25, 30, 55], 75, 5)
  expect wrap(plain("山川草、∅", Classes { comma: hanging }), 60) == ["山川草、/", "∅/"]
  expect wrap(plain("山川草∅。"), 60) == ["山川草/", "∅。/"]
}

// The class that README.md advises for a character of no width.
const advised = Classes {
  no_width: Class { may_hang: true, may_begin_line: false, may_stretch_before: false },
}

test "with the advised class, it neither makes a line look short nor doubles a gap" {
  expect bases(lay_out(plain("山川∅", advised) + long_word(), 70, justified)[0])
    == ([0, 50, 70], 70, 30)
  expect bases(lay_out(plain("山∅川草木", advised), 75, justified)[0]) == ([0, 20, 28, 55], 75, 8)
}

test "with the advised class, it gets no line to itself, and no full stop seems to begin one" {
  expect lay_out(plain("山川草、∅", Classes { ..advised, comma: hanging }), 60).map(bases)
    == [([0, 20, 40, 60, 80], 60, none)]
  expect wrap(plain("山川草∅。", advised), 60) == ["山川/", "草∅。/"]
}

test "after an opening bracket, its class has to forbid breaking and stretching after it too" {
  unbound = Classes { ..advised, opening: Class { ..opening, blank_start: 0 } }
  expect wrap(plain("山川「∅草", unbound), 60) == ["山川「∅/", "草/"]
  expect bases(lay_out(plain("「∅山川草", unbound), 70, justified)[0]) == ([0, 20, 25, 50], 70, 5)

  no_width = Class { ..advised.no_width, may_end_line: false, may_stretch_after: false }
  bound = Classes { ..unbound, no_width }
  expect wrap(plain("山川「∅草", bound), 60) == ["山川/", "「∅草/"]
  expect bases(lay_out(plain("「∅山川草", bound), 70, justified)[0]) == ([0, 20, 20, 50], 70, 10)
}
