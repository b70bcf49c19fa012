// Lays out an analysis as tables.
import unicode
import ./analysis { Analysis }
import ./clock
import ./comparison { Single }
import ./tally { Defect }

type Table { header: List<Text>, rows: List<List<Text>> }

// The pits that grew most come first.
fn paired(analysis: Analysis) -> Table {
  pairs = analysis.results.paired.sorted_by(pair => -pair.depth_change)
  Table {
    header: defect_header("old_") + defect_header("new_") + ["depth_change"],
    rows: pairs.map(pair => {
      defect_cells(analysis.older.defects[pair.older])
        + defect_cells(analysis.newer.defects[pair.newer])
        + [if pair.depth_change > 0 { "+{pair.depth_change}" } else { "{pair.depth_change}" }]
    }),
  }
}

fn singles(analysis: Analysis, list: [Single]) -> Table {
  Table {
    header: ["run"] + defect_header("") + ["reason"],
    rows: list.map(single => {
      (run, defect) = match single.run {
        :older => ("old", analysis.older.defects[single.defect])
        :newer => ("new", analysis.newer.defects[single.defect])
      }

      ["{run}"] + defect_cells(defect) + ["{single.reason.name}"]
    }),
  }
}

fn replaced(analysis: Analysis) -> Table {
  Table {
    header: ["old_start", "old_end", "new_start", "new_end"],
    rows: analysis.alignment.stretches.filter(stretch => stretch.is_replaced).map(stretch => {
      [stretch.older.start, stretch.older.end, stretch.newer.start, stretch.newer.end].map(
        distance => "{distance}"
      )
    }),
  }
}

fn defect_header(prefix: Str) -> List<Text> {
  ["id", "distance", "clock", "depth"].map(name => "{prefix}{name}")
}

fn defect_cells(defect: Defect) -> List<Text> {
  [defect.id, "{defect.distance}", clock.show(defect.clock), "{defect.depth}"]
}

pub fn text(analysis: Analysis) -> Text {
  results = analysis.results
  grown = results.paired.count(pair => pair.depth_change > 0)
  summary = "Matched welds: {analysis.alignment.matches.size} "
    + "(the old run has {analysis.older.welds.size}, the new run {analysis.newer.welds.size})\n"
    + "Defects that have grown: {grown}\n"
  summary
    + section("Paired defects", paired(analysis))
    + section("New defects", singles(analysis, results.new))
    + section("Unmatched defects", singles(analysis, results.unmatched))
    + section("Replaced stretches", replaced(analysis))
}

fn section(title: Str, take table: Table) -> Text {
  heading = "\n{title}: {table.rows.size}\n"
  if table.rows.is_empty() { return heading }
  alignments = table.header.map(name => if is_words(name) { unicode.Align.left } else { :right })
  table.rows.insert(0, table.header)
  heading + unicode.format_table(table.rows, alignments)
}

fn is_words(column: Str) -> Bool { column.ends_with("id") or column is "run" | "reason" }
