// Times paragraphs of a million clusters, including those that could slow the search for a break.

import ruby { Class, Cluster, Glyph, Rules }

const cluster_count = 1_000_000

// Readings have from none to four glyphs, so some lean and some need space.
fn paragraph(may_begin_line: Bool) -> List<Cluster> {
  class = Class { overhang_start: 5, overhang_end: 5, may_begin_line }
  List.filled_by(cluster_count, at => Cluster {
    base: [Glyph { text: "字", width: 20, class }],
    reading: List.filled(at % 5, Glyph { text: "じ", width: 10 }),
  })
}

fn time(name: Str, clusters: [Cluster], line_width: ruby.Length, is_justified: Bool = false) {
  rules = Rules { alignment: :spread, may_force_breaks: true, is_justified }
  started = Clock.monotonic()
  lines = ruby.lay_out(clusters, line_width, rules)
  Console.print(
    "{name}: {lines.size.with_noun("line", "lines")} in {(Clock.monotonic() - started).ms()} ms"
  )
}

fn main() {
  time("ordinary lines", paragraph(may_begin_line: true), 800)
  time("narrow lines", paragraph(may_begin_line: true), 40)
  time("one long line", paragraph(may_begin_line: true), ruby.max_length)
  time("every break forced", paragraph(may_begin_line: false), 800)

  // A last line isn't justified, so the long line needs one after it.
  last_line = ruby.plain([Glyph { text: "大", width: ruby.max_length }])
  time("ordinary lines, justified", paragraph(may_begin_line: true), 800, is_justified: true)
  time("narrow lines, justified", paragraph(may_begin_line: true), 70, is_justified: true)
  time(
    "one long line, justified",
    paragraph(may_begin_line: true) + last_line,
    ruby.max_length,
    is_justified: true,
  )
}
