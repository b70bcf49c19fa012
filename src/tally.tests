const header = "id,distance,type,clock,depth\n"

test "reads each kind of feature, and sorts by distance" {
  tally = parse(header + "W2,12.1,weld,,\nD1,3.25,corrosion,4:30,22.5\nV1,6,valve,,\nW1,0,weld,,\n")
  expect tally.welds == [Weld { id: "W1", distance: 0 }, Weld { id: "W2", distance: 12.1 }]
  expect tally.valves == [6]
  expect tally.defects == [Defect { id: "D1", distance: 3.25, clock: 270, depth: 22.5 }]
}

test "reads any usual separator, case, order of columns and line ending" {
  text = "\u{feff}Depth, Type ,Remark,Clock,Distance\r\n20 %,Metal Loss,x,12:10,1.23449\r\n,,,,\r\n"
  expect parse(text.replace(",", each(",", ";", "\t", "|"))).defects
    == [Defect { id: "line 2", distance: 1.234, clock: 10, depth: 20 }]
}

test "a comma is a decimal mark only between semicolons" {
  expect parse("distance;type\n1,5;valve\n").valves == [1.5]
  expect parse("distance\ttype\n1,500\tvalve\n") fails Invalid { line: 2, .. }
}

test "an unknown type is refused unless it's ignored" {
  text = header + "B1,5,Bend,,\n"
  expect refusal(text) == `2: unknown type "bend" (--ignore passes over a type)`
  expect parse(text, ["BEND"]) == Tally { welds: [], valves: [], defects: [] }
}

fn refusal(text: Str) -> Text {
  _ = parse(text) catch e { return "{e.line}: {e.message}" }
  "accepted"
}

test "a bad row is refused with its line" {
  expect refusal("") == "1: the header has no column named distance"
  expect refusal("distance,kind\n") == "1: the header has no column named type"
  expect refusal("distance,type\n1,pit\n") == "2: this row needs a column named clock"
  expect refusal(header + "D,1,pit,3:00,\n") == "2: the depth is blank"
  expect refusal(header + "D,1,pit,3:00,101\n") == `2: the depth "101" isn't from 0 to 100 percent`
  expect refusal(header + "D,1,pit,14:00,9\n")
    == `2: the clock "14:00" isn't a position such as 4:30`
  expect refusal(header + "A,1,weld,,\n\nB,1.0,weld,,\n") == "4: line 2 already has a weld at 1.000"
  expect refusal(header + "A,{each("x", "nan", "inf", "1e10", "-1e300")},weld,,\n")
    .starts_with("2: the distance")
  expect refusal(header + "A,1,weld,,\nB,\"2,weld,,\n").starts_with("3: ")
}

test "damaged input is read or refused, and never panics" (position: u16, byte: u8) {
  var bytes = copy "{header}W1,0,weld,,\nD1,3.25,pit,4:30:00,22.5%\nV1,6,valve,,\n".bytes
  bytes[Int(position) % bytes.size] = byte
  _ = refusal(bytes.utf8_lossy())
}

type RowKind = weld | valve | pit | unknown_type | no_depth | short_row

test "every row is read, or the first bad one stops the run" (kinds: List<RowKind>) {
  var text = copy header
  for at, kind in kinds {
    text.add(match kind {
      :weld => "X,{at},weld,,\n"
      :valve => "X,{at},valve,,\n"
      :pit => "X,0,pit,3:00,9\n"
      :unknown_type => "X,{at},dent,3:00,9\n"
      :no_depth => "X,{at},pit,3:00,\n"
      :short_row => "X,{at},pit\n"
    })
  }

  if kinds.find_where(kind => kind is :unknown_type | :no_depth | :short_row) is some(bad) {
    expect refusal(text).starts_with("{bad + 2}: ")
  } else {
    tally = parse(text)
    expect [tally.welds.size, tally.valves.size, tally.defects.size]
      == [RowKind.weld, :valve, :pit].map(wanted => kinds.count(kind => kind == wanted))
  }
}

test "ditto marks don't swallow the row between them" {
  text = "id,distance,type,clock,depth,remark\nD1,3,pit,4:30,22,\"\nD2,5,pit,6:00,70,\"\n"
  expect refusal(text) == "2: a quote here runs on over the next row"
}

type Column = Size where it < 4

test "no two stray quotes lose a row in silence" (
  separator: Column,
  first: (Column, Column),
  second: (Column, Column),
) {
  var rows = List.filled_by(4, at => ["D{at}", "a note", "{at}", "Pit", "3:00", "9", "a note"])
  text_columns = [0, 1, 3, 6]
  edit opening = rows[first.0][text_columns[first.1]]
  opening.insert(0, "\"")
  rows[second.0][text_columns[second.1]].add("\"")
  lines = ["id,before,distance,type,clock,depth,after"] + rows.map(row => row.join(","))
  text = lines.join("\n").replace(",", [",", ";", "\t", "|"][separator])
  tally = parse(text) catch _ { return }
  expect tally.defects.size == 4
}

test "a quoted remark may have line breaks and separators" {
  text = "distance,type,remark\n1,valve,\"near the road,\nby a weld, or two\"\n2,valve,\"weld, pit, x\"\n"
  expect parse(text).valves == [1, 2]
}

test "other columns may share a name" {
  expect parse("distance,unit,type,Unit,unit\n1,m,valve,mm,%\n").valves == [1]
}

type Extra = unit | shouted_unit | blank | depth

test "other columns change nothing, and a second of ours is refused" (
  before: List<Extra>,
  after: List<Extra>,
) {
  names = (before + after).map(extra => match extra {
    :unit => "unit"
    :shouted_unit => " UNIT"
    :blank => ""
    :depth => "Depth"
  })

  cells = names.map(_ => "7")
  text = (names[..before.size] + [header.trim()] + names[before.size..]).join(",")
    + "\n"
    + (cells[..before.size] + ["D,1,pit,3:00,9"] + cells[before.size..]).join(",")
  if names.has("Depth") {
    expect refusal(text).starts_with("1: two columns")
  } else {
    expect parse(text) == parse(header + "D,1,pit,3:00,9")
  }
}
