// Proves what proved.stet needs to say of a whole tier: that it's one row, with even spaces.

import ../layout/placed { PlacedCluster }
import ../layout/text { Cluster, Rules }
import ../promises/placement {
  bases_of, end_of, is_before, is_row_of, is_well_placed, readings_of, room_before,
}

pub proof fn room_grows_evenly(i: Int, j: Int, count: Int, spare: Int, is_spread: Bool) {
  require 0 < i < count, 0 < j < count, spare >= 0

  spec step = room_before(i, count, spare, is_spread) - room_before(i - 1, count, spare, is_spread)
  spec other_step =
    room_before(j, count, spare, is_spread) - room_before(j - 1, count, spare, is_spread)

  claim step - other_step <= 1
  claim if is_spread {
    0 <= step - 2 * room_before(0, count, spare, is_spread) <= 3
  } else {
    step == 0
  }
}

pub proof fn bases_form_a_row(
  placed: [PlacedCluster],
  given: [Cluster],
  count: Int,
  line_width: Int,
  rules: Rules,
) {
  require is_well_placed(placed, given, line_width, rules), 0 <= count <= placed.size

  spec row = bases_of(placed[..count])

  claim is_row_of(row, given[..count].flat_map(cluster => cluster.base))
  claim every later in count..placed.size { is_before(row, placed[later].base, 0) }

  if count > 0 {
    last = count - 1
    bases_form_a_row(placed, given, last, line_width, rules)
  }
}

pub proof fn readings_form_a_row(
  placed: [PlacedCluster],
  given: [Cluster],
  count: Int,
  line_width: Int,
  rules: Rules,
) {
  require is_well_placed(placed, given, line_width, rules), 0 <= count <= placed.size

  spec row = readings_of(placed[..count])

  claim is_row_of(row, given[..count].flat_map(cluster => cluster.reading))
  claim every later in count..placed.size { is_before(row, placed[later].reading, 0) }
  claim every glyph in row { 0 <= glyph.x and end_of(glyph) <= line_width }

  if count > 0 {
    last = count - 1
    readings_form_a_row(placed, given, last, line_width, rules)
  }
}
