// The own line as the editor holds it. Only what `own` gives is judged, saved or sent in a link.
import unicode
import ./line_table { Column }
import ./own_line { Entry, Name, OwnLine, Turn, max_sections }
import ./set_aside { SetAside, StructureKind }

// The id moves with its section, so the focus and any refused text do too.
pub data EditedSection { id: Int, entry: Entry, set_aside: SetAside = SetAside {} }

// An own line is the one that the tab opened with, or else it came in a link. Each link that's
// opened has its own id.
pub type Origin = this_tab | link(id: Int)

// No section's id is used twice, so a new one never gets the text that a removed one had refused.
pub data EditedLine { name: Name, sections: List<EditedSection>, next_id: Int, origin: Origin }
  where 1 <= sections.size <= max_sections

// Its sections start with nothing set aside.
pub fn EditedLine.new(own: OwnLine, origin: Origin) -> EditedLine {
  claim result.own() == own

  sections = List.filled_by(own.entries.size, id => EditedSection { id, entry: own.entries[id] })
  EditedLine { name: own.name, sections, next_id: sections.size, origin }
}

pub fn EditedLine.own(self) -> OwnLine { OwnLine { name: @name, entries: @entries() } }

// Whether they differ in anything that's judged or saved.
pub fn EditedLine.differs_from(self, other: EditedLine) -> Bool { @own() != other.own() }

fn EditedLine.entries(self) -> List<Entry> { @sections.map(it => it.entry) }

// Where a text field is in the line.
pub type Place = line_name | cell(section_id: Int, column: Column)

// The line's name allows just what a section's does.
pub fn Place.column(self) -> Column {
  if self is :cell(_, column) { column } else { :title }
}

// The line with this text typed at that place, or none if the text is refused.
pub fn EditedLine.with_text(self, place: Place, text: Str) -> EditedLine? {
  match place {
    :line_name => EditedLine { ..self, name: try Name.of(unicode.trim(text)) }
    :cell(id, column) => {
      index = @sections.find_where(it => it.id == id) else panic("a field's section is in the line")
      @with_entry(index, try line_table.with_cell(@sections[index].entry, column, text))
    }
  }
}

fn EditedLine.with_entry(self, index: Int, entry: Entry) -> EditedLine {
  require 0 <= index < @sections.size
  claim result.name == @name and result.entries() == @entries().with_item_at(index, entry)

  var sections = @sections
  sections[index].entry = entry
  EditedLine { ..self, sections }
}

pub fn EditedLine.with_turn(self, index: Int, turn: Turn) -> EditedLine {
  section = @sections[index]
  @with_choice(index, section.set_aside.turn(section.entry, turn))
}

pub fn EditedLine.with_structure(self, index: Int, kind: StructureKind) -> EditedLine {
  section = @sections[index]
  @with_choice(index, section.set_aside.rebuild(section.entry, kind))
}

// The figures that the section had are set aside, in case that choice is made again.
fn EditedLine.with_choice(self, index: Int, entry: Entry) -> EditedLine {
  require 0 <= index < @sections.size
  claim result.name == @name and result.entries() == @entries().with_item_at(index, entry)

  before = @sections[index]
  var next = @with_entry(index, entry)
  next.sections[index].set_aside = before.set_aside.including(before.entry)
  next
}

// It's none if the line is full.
pub fn EditedLine.with_added(self, entry: Entry) -> EditedLine? {
  claim (result is none) == (@sections.size == 30)
  claim if result is some(it) { it.name == @name and it.entries() == @entries() + [entry] }

  if @sections.size == max_sections { return none }
  added = EditedSection { id: @next_id, entry }
  EditedLine { ..self, sections: @sections + [added], next_id: @next_id + 1 }
}

// It's none for a line's only section.
pub fn EditedLine.without(self, index: Int) -> EditedLine? {
  require 0 <= index < @sections.size
  claim (result is none) == (@sections.size == 1)
  claim if result is some(it) {
    it.name == @name and it.entries() == @entries().without(index)
  }

  if @sections.size == 1 { return none }
  var sections = @sections
  _ = sections.remove(index)
  EditedLine { ..self, sections }
}

pub fn EditedLine.with_moved(self, from: Int, to: Int) -> EditedLine {
  require 0 <= from < @sections.size and 0 <= to < @sections.size
  claim result.name == @name and result.sections.size == @sections.size
  claim result.entries()[to] == @entries()[from]
    and result.entries().without(to) == @entries().without(from)

  var sections = @sections
  moved = sections.remove(from)
  sections.insert(to, moved)
  EditedLine { ..self, sections }
}
