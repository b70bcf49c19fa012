// Reads the delimited list of features that one inspection run found.
import csv
import ./clock

pub type Metres = Decimal(3)
pub type Percent = Decimal(2)

// An odometer reading. The range is far beyond any pipeline, and keeps the arithmetic exact.
pub type Distance = Metres where -1_000_000_000 <= it <= 1_000_000_000

// The share of the wall's thickness that has been lost.
pub type Depth = Percent where 0 <= it <= 100

pub data Weld { id: Text, distance: Distance }
pub data Defect { id: Text, distance: Distance, clock: clock.Position, depth: Depth }

// Each list is in order of distance, and no two welds are at the same one.
pub data Tally { welds: List<Weld>, valves: List<Distance>, defects: List<Defect> }

pub data Invalid { line: Int, message: Text }

type Kind = weld | valve | defect

table kind_of(name: Str) -> Kind? {
  "weld" or "girth weld"               => :weld
  "valve"                              => :valve
  "corrosion" or "pit" or "metal loss" => :defect
  else                                 => none
}

// Rows whose type is in `ignored` are passed over. Any other unknown type is refused, since it may
// be a vendor's word for a defect.
pub fn parse(text: Str, ignored: [Text] = []) -> Tally {
  ignored_types = ignored.map(name => normalized(name))
  read_rows(text, ignored_types) catch csv.ParseError(e) {
    fail Invalid { line: e.line, message: "{e.kind.message()}" }
  }
}

fn normalized(name: Str) -> Text { name.trim().lower_ascii() }

fn read_rows(text: Str, ignored_types: [Text]) -> Tally {
  separator = csv.guess_separator(text)
  var reader = csv.reader(text, separator)
  header: List<Text> = if reader.next() { reader.row.map(name => normalized(name)) } else { [] }
  check_header(header)

  var welds = List<(Weld, Int)>(), valves = List<Distance>(), defects = List<Defect>()
  while reader.next() {
    if reader.row.all(cell => cell.is_blank()) { continue }
    row = Row { reader, header, has_decimal_commas: separator == ';' }
    if reader.row.size != header.size {
      fail row.invalid("{csv.ErrorKind.wrong_cell_count.message()}")
    }

    if reader.row.any(cell => hides_row(cell, separator, header.size, ignored_types)) {
      fail row.invalid("a quote here runs on over the next row")
    }

    name = normalized(row.cell("type"))
    if ignored_types.has(name) { continue }
    kind =
      kind_of(name) else fail row.invalid("unknown type \"{name}\" (--ignore passes over a type)")
    match kind {
      :weld => welds.push((Weld { id: row.id(), distance: row.distance() }, reader.line))
      :valve => valves.push(row.distance())
      :defect => defects.push(row.defect())
    }
  }

  valves.sort()
  defects.sort_by(defect => (defect.distance, defect.clock))
  Tally { welds: in_order(welds), valves, defects }
}

fn check_header(header: [Text]) {
  for column in ["distance", "type"] {
    if not header.has(column) {
      fail Invalid { line: 1, message: "the header has no column named {column}" }
    }
  }

  for column in ["distance", "type", "clock", "depth", "id"] {
    if header.count(name => name == column) > 1 {
      fail Invalid { line: 1, message: "two columns are named {column}" }
    }
  }
}

// Two stray quotes in one column, such as ditto marks, make a cell of all that lies between them.
// That has a whole row's cells, and one of them is a type.
fn hides_row(cell: Str, separator: csv.Separator, columns: Size, ignored_types: [Text]) -> Bool {
  if not cell.has('\n') { return false }
  parts = cell.lines().flat_map(line => line.split(separator).map(part => normalized(part)))
  parts.size >= columns and parts.any(part => kind_of(part) is not none or ignored_types.has(part))
}

// Takes each weld with the number of its line.
fn in_order(take welds: List<(Weld, Int)>) -> List<Weld> {
  welds.sort_by(((weld, _)) => weld.distance)
  for at in 1..welds.size {
    (before, line_before) = welds[at - 1]
    (weld, line) = welds[at]
    if weld.distance == before.distance {
      fail Invalid { line, message: "line {line_before} already has a weld at {weld.distance}" }
    }
  }

  welds.map(((weld, _)) => weld)
}

type Row { reader: read csv.Reader, header: [Text], has_decimal_commas: Bool }

fn Row.invalid(self, message: Str) -> Invalid { Invalid { line: @reader.line, message } }

fn Row.get(self, column: Str) -> Str? { @reader.row[try @header.find(column)] }

fn Row.cell(self, column: Str) -> Str {
  cell = @get(column) else fail @invalid("this row needs a column named {column}")
  if cell.is_blank() { fail @invalid("the {column} is blank") }
  cell.trim()
}

fn Row.number_cell(self, column: Str) -> Text {
  if @has_decimal_commas { @cell(column).replace(",", ".") } else { @cell(column) }
}

fn Row.misfit(self, column: Str, expected: Str) -> Invalid {
  @invalid("the {column} \"{@cell(column)}\" isn't {expected}")
}

// A row without an id goes by its line.
fn Row.id(self) -> Text {
  if @get("id") is some(id) and not id.is_blank() { return id.trim() }
  "line {@reader.line}"
}

fn Row.distance(self) -> Distance {
  parse_distance(@number_cell("distance"))
    else fail @misfit("distance", "a number of metres within a billion of zero")
}

fn Row.defect(self) -> Defect {
  distance = @distance()
  position =
    clock.parse(@number_cell("clock")) else fail @misfit("clock", "a position such as 4:30")
  depth = parse_depth(@number_cell("depth")) else fail @misfit("depth", "from 0 to 100 percent")
  Defect { id: @id(), distance, clock: position, depth }
}

// Numbers go through a float, since spreadsheets export more places than a tool can measure.
pub fn parse_distance(text: Str) -> Distance? {
  Distance.of(try Metres.from_float(try text.to_float(), :half_up))
}

fn parse_depth(text: Str) -> Depth? {
  Depth.of(try Percent.from_float(try text.trim_suffix("%").trim().to_float(), :half_up))
}
