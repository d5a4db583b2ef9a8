// An own line's sections as a spreadsheet has them: a row of text for each, in eleven columns.
// What's typed in a field is read here too, so that a field and a paste allow the same.
import unicode
import ./own_line {
  ArchRadius, AxleTenths, Bore, EnteredStructure, Entry, Meters, Name, Roof, Shoulder, SideWall,
  Sides, Turn, WallDistance, WallHeight, max_sections,
}

pub table Column | label: Str     | unit: Str | allowed: Str {
  title          | "Name"         | ""        | "1 to 40 characters, with no tab or line break"
  turn           | "Turn"         | ""        | "left, right or straight"
  radius         | "Radius"       | "m"       | "a whole number from 60 to 2000 m"
  axle_limit     | "Axle limit"   | "t"       | "from 14.0 to 25.0 t, in tenths"
  left           | "Left"         | "mm"      | "a whole number from 1400 to 5000 mm"
  left_height    | "Left height"  | "mm"      | "a whole number from 100 to 8000 mm"
  right          | "Right"        | "mm"      | "a whole number from 1400 to 5000 mm"
  right_height   | "Right height" | "mm"      | "a whole number from 100 to 8000 mm"
  roof           | "Roof"         | "mm"      | "blank for open sky, or a whole number from 3000 to 8000 mm"
  arch           | "Arch"         | "mm"      | "a whole number from 1500 to 5000 mm"
  shoulder       | "Shoulder"     | "mm"      | "a whole number from 1000 to 5000 mm"
}

const wall_columns: List<Column> = [:left, :left_height, :right, :right_height]
const arch_columns: List<Column> = [:arch, :shoulder]
pub const structure_columns: List<Column> = wall_columns + [:roof] + arch_columns

pub fn Column.advice(self) -> Text {
  if @unit.is_empty() { "must be {@allowed}" } else { "must be {@allowed}, in plain digits" }
}

pub fn cell(entry: Entry, column: Column) -> Text {
  match (column, entry.structure) {
    (:title, _) => entry.name
    (:turn, _) => entry.turn.name
    (:radius, _) => entry.radius.map(it => "{it}") else ""
    (:axle_limit, _) => "{entry.axle_tenths / 10}.{entry.axle_tenths % 10}"
    (:left, :walls(sides)) => "{sides.left.distance}"
    (:left_height, :walls(sides)) => "{sides.left.height}"
    (:right, :walls(sides)) => "{sides.right.distance}"
    (:right_height, :walls(sides)) => "{sides.right.height}"
    (:roof, :walls(sides)) => sides.roof.map(it => "{it}") else ""
    (:arch, :tunnel(bore)) => "{bore.arch}"
    (:shoulder, :tunnel(bore)) => "{bore.shoulder}"
    else => ""
  }
}

// Whether a section's turn and structure leave this column any use. The editor shows just these
// fields, and the sheet warns of just these.
pub fn has_field(entry: Entry, column: Column) -> Bool {
  match column {
    :title | :turn | :axle_limit => true
    :radius => entry.turn != :straight
    :left | :left_height | :right | :right_height | :roof => entry.structure is :walls(_)
    :arch | :shoulder => entry.structure is :tunnel(_)
  }
}

pub fn write(entries: [Entry]) -> Text {
  names = Column.all.map(it => it.label).join("\t")
  rows = entries.map(entry => Column.all.map(it => cell(entry, it)).join("\t"))
  ([names] + rows).join("\n")
}

// A figure as a number of tenths. It's none unless it's plain digits, with a point if wanted, and
// has nothing finer than tenths.
pub fn tenths(text: Str) -> Int? {
  claim never panics

  // Nothing is rounded: every digit is either counted, or a zero after the tenths.
  spec fraction = (text.cut('.').1 else "").bytes
  claim if result is some(count) {
    text.cut('.').0.bytes.parse_digits(10) == count / 10
      and (if fraction.is_empty() {
        count % 10 == 0
      } else {
        Int(fraction[0]) == Int('0') + count % 10
      })
      and every at in 1..fraction.size { fraction[at] == '0' }
  }

  (before, after) = text.cut('.')
  units = try before.bytes.parse_digits(10)
  decimals = (after else "").bytes
  if decimals.is_empty() { return units.checked_mul(10) }
  if not decimals[1..].all(it => it == '0') { return none }
  (try units.checked_mul(10)).checked_add(try decimals[..1].parse_digits(10))
}

pub fn whole(text: Str) -> Int? {
  claim every count: Int {
    (result == count) == (tenths(text) is some(it) and it == 10 * count)
  }

  count = try tenths(text)
  if count % 10 == 0 { count / 10 } else { none }
}

// A cell either has something that its column doesn't allow, or should have been left blank.
pub type Reason = not_allowed | on_straight | beside_walls | in_tunnel
pub data CellMistake { column: Column, reason: Reason }

pub fn CellMistake.advice(self) -> Text {
  match @reason {
    :not_allowed => @column.advice()
    :on_straight => "must be blank, since the track is straight"
    :beside_walls => "must be blank, since a section has either walls or an arch"
    :in_tunnel => "must be blank, since a tunnel has just an arch and a shoulder"
  }
}

// A row's cells, without the spaces around them. Those that are missing at its end are blank.
data Row { cells: List<Text> }

fn Row.at(self, column: Column) -> Text { @cells.get(Int(column)) else "" }

fn Row.has(self, column: Column) -> Bool { not @at(column).is_empty() }

fn Row.turn(self) -> Turn? { Turn.from_name(@at(:turn).lower_ascii()) }

// A row that has some of each is taken for the one that's more complete.
fn Row.is_tunnel(self) -> Bool {
  2 * arch_columns.count(it => @has(it)) > wall_columns.count(it => @has(it))
}

fn is_allowed(column: Column, text: Str) -> Bool {
  match column {
    :title => Name.of(text) is not none
    :turn => Turn.from_name(text.lower_ascii()) is not none
    :radius => whole(text) is some(it) and Meters.of(it) is not none
    :axle_limit => tenths(text) is some(it) and AxleTenths.of(it) is not none
    :left | :right => whole(text) is some(it) and WallDistance.of(it) is not none
    :left_height | :right_height => whole(text) is some(it) and WallHeight.of(it) is not none
    :roof => text.is_empty() or (whole(text) is some(it) and Roof.of(it) is not none)
    :arch => whole(text) is some(it) and ArchRadius.of(it) is not none
    :shoulder => whole(text) is some(it) and Shoulder.of(it) is not none
  }
}

// Why a cell has to be blank, if the rest of its row leaves it no use.
fn Row.reason_for_blank(self, column: Column) -> Reason? {
  match column {
    :radius if @turn() == :straight => :on_straight
    :left | :left_height | :right | :right_height | :roof if @is_tunnel() => :in_tunnel
    :arch | :shoulder if not @is_tunnel() => :beside_walls
    else => none
  }
}

fn Row.mistake(self, column: Column) -> CellMistake? {
  if @reason_for_blank(column) is some(reason) {
    return if @has(column) { CellMistake { column, reason } } else { none }
  }

  // If the turn can't be read, nobody can say that a radius is missing.
  if column == :radius and @turn() is none and not @has(column) { return none }
  if is_allowed(column, @at(column)) { none } else { CellMistake { column, reason: :not_allowed } }
}

// It's none just when a cell has a mistake.
fn Row.entry(self) -> Entry? {
  claim never panics
  claim (result is none) == any column: Column { @mistake(column) is not none }

  if Column.all.any(it => @mistake(it) is not none) { return none }
  Entry {
    name: @at(:title),
    turn: try @turn(),
    radius: whole(@at(:radius)).map(it => Meters(it)),
    axle_tenths: try tenths(@at(:axle_limit)),
    structure: if @is_tunnel() {
      :tunnel(Bore { arch: try whole(@at(:arch)), shoulder: try whole(@at(:shoulder)) })
    } else {
      :walls(Sides {
        left: SideWall { distance: try whole(@at(:left)), height: try whole(@at(:left_height)) },
        right: SideWall { distance: try whole(@at(:right)), height: try whole(@at(:right_height)) },
        roof: whole(@at(:roof)).map(it => Roof(it)),
      })
    },
  }
}

// A section's cells are read back as that section, so no figure within the limits is refused.
pub proof fn cells_read_back(entry: Entry) {
  claim Row { cells: Column.all.map(it => cell(entry, it)) }.entry() == entry

  spec row = Row { cells: Column.all.map(it => cell(entry, it)) }
  row_reads_back(row, entry)
}

proof fn row_reads_back(row: Row, entry: Entry) {
  require every column: Column { row.at(column) == cell(entry, column) }
  claim row.entry() == entry

  tenths_read_back(entry.axle_tenths)
  prove tenths(row.at(:axle_limit)) == Int(entry.axle_tenths)
  prove row.turn() == entry.turn
  if entry.radius is some(radius) { whole_reads_back(radius) }
  match entry.structure {
    :tunnel(bore) => {
      whole_reads_back(bore.arch)
      whole_reads_back(bore.shoulder)
      prove row.is_tunnel()
    }
    :walls(sides) => {
      whole_reads_back(sides.left.distance)
      whole_reads_back(sides.left.height)
      whole_reads_back(sides.right.distance)
      whole_reads_back(sides.right.height)
      if sides.roof is some(roof) { whole_reads_back(roof) }
      prove not row.is_tunnel()
    }
  }

  prove every column: Column { row.mistake(column) is none }
}

proof fn whole_reads_back(figure: Int) {
  require 0 <= figure <= 8_000
  claim whole("{figure}") == figure
}

proof fn tenths_read_back(count: AxleTenths) {
  claim tenths("{count / 10}.{count % 10}") == Int(count)
}

// The entry with this text typed in one of its cells, or none if that's refused.
pub fn with_cell(entry: Entry, column: Column, text: Str) -> Entry? {
  cells =
    Column.all.map(it => if it == column { Text(unicode.trim(text)) } else { cell(entry, it) })
  Row { cells }.entry()
}

// Rows and extra columns are counted from 1, as they were pasted.
pub type Mistake =
  | in_cell(row: Int, mistake: CellMistake)
  | extra_cell(row: Int, column: Int)
  | row_count(Int)

pub data BadPaste { mistakes: List<Mistake> }

pub fn Mistake.describe(self) -> Text {
  match self {
    :in_cell(row, mistake) => "Row {row}, {mistake.column.label}: {mistake.advice()}."
    :extra_cell(row, column) =>
      "Row {row}, column {column}: must be blank, since Shoulder is the last column."
    :row_count(count) =>
      "A line has 1 to {max_sections} sections, and this has {count.with_commas()}."
  }
}

// No section has "Turn" for its turn, so one that's called "Name" is never taken for this row.
fn Row.is_heading(self) -> Bool {
  @has(:title)
    and @has(:turn)
    and Column.all.all(it => not @has(it) or @at(it).equals_no_case_ascii(it.label))
}

pub fn read(text: Str) -> List<Entry> {
  claim if succeeds { 1 <= result.size <= 30 }

  var entries = List<Entry>(), mistakes = List<Mistake>(), count = 0, is_first = true
  for index, line in text.replace("\r\n", "\n").replace("\r", "\n").lines() {
    row = Row { cells: line.split('\t').list().map(it => Text(unicode.trim(it))) }
    if row.cells.all(it => it.is_empty()) { continue }
    if not (is_first and row.is_heading()) {
      count += 1
      if row.entry() is some(entry) { entries.push(entry) }
      for mistake in Column.all.filter_map(it => row.mistake(it)) {
        mistakes.push(:in_cell(index + 1, mistake))
      }
    }

    is_first = false
    for at in Column.all.size..row.cells.size {
      if not row.cells[at].is_empty() { mistakes.push(:extra_cell(index + 1, at + 1)) }
    }
  }

  if not 1 <= count <= max_sections { mistakes.insert(0, :row_count(count)) }
  if not mistakes.is_empty() { fail BadPaste { mistakes } }
  entries
}
