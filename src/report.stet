// What the machinist is told.
import unicode
import ./cutters { Cutter }
import ./matching { Match, Shortage }
import ./mentions { StaleMention }
import ./problem { Problem }

// A table to check against the machine before the first cut.
pub fn matches(from: Str, to: Str, pairs: [Match]) -> Text {
  var rows: List<List<Text>> = [[from, to, "cutter on {to}"]]
  for pair in pairs {
    rows.push([numbers(pair.from), numbers(pair.to), pair.to.description])
  }

  unicode.format_table(rows, []).trim_end()
}

fn numbers(cutter: Cutter) -> Text {
  "T{cutter.tool} H{cutter.length_offset} D{cutter.radius_offset}"
}

pub fn shortage(machine: Str, missing: Shortage) -> Text {
  var text = "{machine} has no cutter for T{missing.cutter.tool} ({missing.cutter.description})"
  for pair in missing.rivals {
    text += "; its T{pair.to.tool} already replaces T{pair.from.tool}"
  }

  text
}

pub fn stale_mention(mention: StaleMention) -> Problem {
  Problem {
    line: mention.line,
    message: "warning: a comment still says T{mention.old_tool}, which is now T{mention.new_tool}",
  }
}
