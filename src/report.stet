// Lays out an analysis as tables, to read or as CSV.
import csv
import unicode
import ./analysis { Analysis }
import ./clock
import ./comparison { Pair, Single }
import ./digs
import ./tally { Defect }

pub type Listing = paired | new | unmatched | replaced | welds | digs

type Table { header: List<Text>, rows: List<List<Text>> }

fn table_of(analysis: Analysis, listing: Listing) -> Table {
  // Each entry of a list has one row, and there are no others.
  claim match listing {
    :paired =>
      is_permutation(result.rows, analysis.results.paired.map(pair => pair_cells(analysis, pair)))
    :new => result.rows == analysis.results.new.map(single => single_cells(analysis, single))
    :unmatched =>
      result.rows == analysis.results.unmatched.map(single => single_cells(analysis, single))
    :digs =>
      analysis.to_dig is some(rows) and result.rows == rows.map(row => dig_cells(analysis, row))
    :replaced | :welds => true
  }

  match listing {
    :paired => paired(analysis)
    :new => singles(analysis, analysis.results.new)
    :unmatched => singles(analysis, analysis.results.unmatched)
    :replaced => replaced(analysis)
    :welds => welds(analysis)
    :digs => to_dig(analysis)
  }
}

// The pits that grew most come first.
fn paired(analysis: Analysis) -> Table {
  pairs = analysis.results.paired.sorted_by(pair => -pair.depth_change)
  Table {
    header: defect_header("old_") + defect_header("new_") + ["depth_change"],
    rows: pairs.map(pair => pair_cells(analysis, pair)),
  }
}

fn pair_cells(analysis: Analysis, pair: Pair) -> List<Text> {
  claim result.size == 9
  claim result[0] == analysis.older.defects[pair.older].id
  claim result[4] == analysis.newer.defects[pair.newer].id

  defect_cells(analysis.older.defects[pair.older])
    + defect_cells(analysis.newer.defects[pair.newer])
    + ["{pair.depth_change}"]
}

fn singles(analysis: Analysis, list: [Single]) -> Table {
  Table {
    header: ["run"] + defect_header("") + ["reason"],
    rows: list.map(single => single_cells(analysis, single)),
  }
}

fn single_cells(analysis: Analysis, single: Single) -> List<Text> {
  claim result.size == 6
  claim match single.run {
    :older => result[0] == "old" and result[1] == analysis.older.defects[single.defect].id
    :newer => result[0] == "new" and result[1] == analysis.newer.defects[single.defect].id
  }

  (run, defect) = match single.run {
    :older => ("old", analysis.older.defects[single.defect])
    :newer => ("new", analysis.newer.defects[single.defect])
  }

  ["{run}"] + defect_cells(defect) + ["{single.reason.name}"]
}

fn replaced(analysis: Analysis) -> Table {
  Table {
    header: ["old_start", "old_end", "new_start", "new_end"],
    rows: analysis.alignment.stretches.filter(stretch => stretch.is_replaced).map(stretch => {
      [stretch.older.start, stretch.older.end, stretch.newer.start, stretch.newer.end].map(
        distance => "{distance}"
      )
    }),
  }
}

fn welds(analysis: Analysis) -> Table {
  Table {
    header: ["old_id", "old_distance", "new_id", "new_distance"],
    rows: analysis.alignment.matches.map(pair => {
      older = analysis.older.welds[pair.older]
      newer = analysis.newer.welds[pair.newer]
      [older.id, "{older.distance}", newer.id, "{newer.distance}"]
    }),
  }
}

fn to_dig(analysis: Analysis) -> Table {
  rows = analysis.to_dig else panic("the dig list is only asked for with an outlook")
  Table {
    header: [
      "dig", "run", "id", "reason", "weld_id", "offset", "distance", "clock", "depth", "rate",
      "years_left",
    ],
    rows: rows.map(row => dig_cells(analysis, row)),
  }
}

fn dig_cells(analysis: Analysis, row: digs.Row) -> List<Text> {
  claim result.size == 11
  claim result[1] == if row.target.pit.run == :older { "old" } else { "new" }
  claim result[2] == row.target.defect.id

  pit = row.target.pit
  defect = row.target.defect
  run = if pit.run == :older { "old" } else { "new" }
  reason = if pit.reason is some(why) { why.name } else { "paired" }
  place: List<Text> = match row.target.site {
    some(site) => [analysis.newer.welds[site.weld].id, "{site.offset}", "{site.distance}"]
    none => ["", "", ""]
  }

  ["{row.dig}", "{run}", defect.id, "{reason}"]
    + place
    + [clock.show(defect.clock), "{defect.depth}", "{pit.rate}", "{pit.years_left}"]
}

fn defect_header(prefix: Str) -> List<Text> {
  ["id", "distance", "clock", "depth"].map(name => "{prefix}{name}")
}

fn defect_cells(defect: Defect) -> List<Text> {
  [defect.id, "{defect.distance}", clock.show(defect.clock), "{defect.depth}"]
}

pub fn text(analysis: Analysis) -> Text {
  // Each list of defects is printed. The only other sections are the replaced stretches, and the
  // dig list if there is one.
  claim section.calls.size == if analysis.to_dig is none { 4 } else { 5 }
  claim every listing: Listing {
    listing == :welds
      or (listing == :digs and analysis.to_dig is none)
      or any section(_, table) returned part {
        table == table_of(analysis, listing) and result.contains(part)
      }
  }

  lists = summary(analysis)
    + section("Paired defects", table_of(analysis, :paired))
    + section("New defects", table_of(analysis, :new))
    + section("Unmatched defects", table_of(analysis, :unmatched))
    + section("Replaced stretches", table_of(analysis, :replaced))
  if analysis.to_dig is none { return lists }
  lists + section("Defects to dig", table_of(analysis, :digs))
}

fn summary(analysis: Analysis) -> Text {
  grown = analysis.results.paired.count(pair => pair.depth_change > 0)
  "Matched welds: {analysis.alignment.matches.size} "
    + "(the old run has {analysis.older.welds.size}, the new run {analysis.newer.welds.size})\n"
    + "Defects that have grown: {grown}\n"
}

fn section(title: Str, take table: Table) -> Text {
  claim (old table).rows.is_empty() or any unicode.format_table(rows, _) returned lines {
    rows == [(old table).header] + (old table).rows and result.ends_with(lines)
  }

  heading = "\n{title}: {table.rows.size}\n"
  if table.rows.is_empty() { return heading }
  alignments = table.header.map(name => if is_words(name) { unicode.Align.left } else { :right })
  table.rows.insert(0, table.header)
  heading + unicode.format_table(table.rows, alignments)
}

fn is_words(column: Str) -> Bool { column.ends_with("id") or column is "run" | "reason" }

// The ids come from a vendor's file, so none may run as a formula in a spreadsheet.
pub fn csv_text(analysis: Analysis, listing: Listing) -> Text {
  // The header and then each row is written, once.
  claim csv.Writer.write_row.calls.size == table_of(analysis, listing).rows.size + 1
  claim before csv.Writer.write_row(_, cells) {
    table = table_of(analysis, listing)
    ([table.header] + table.rows).get(csv.Writer.write_row.calls.size) == cells
  }

  claim last csv.Writer.take_text returned result

  table = table_of(analysis, listing)
  var writer = csv.Writer.for_people(',', line_ending: :lf)
  writer.write_row(table.header)
  for row in table.rows { writer.write_row(row) }

  writer.take_text()
}
