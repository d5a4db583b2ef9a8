// Text that the own line's fields have refused. It outlasts the editor's screen, so that it can be
// mended later, and the sheet can say that the verdict doesn't rest on it.
import ./design
import ./edits
import ./format
import ./rules/line_table { Column }

// `section_id` is none for the line's own name.
pub data Place { section_id: Int?, column: Column }

pub const line_name = Place { section_id: none, column: :title }

pub fn place_of(index: Int, column: Column) -> Place {
  Place { section_id: design.edited.sections[index].id, column }
}

pub var texts = Map<Place, Text>()

pub fn remember(place: Place, text: Str) { @texts[place] = text }

pub fn forget(place: Place) { _ = @texts.swap_remove(place) }

task follow_line {
  restart on edits.replacements

  @texts = Map()
}

// There's one for each refused field that the editor shows, in its order. Text in a field that
// another turn or structure has hidden counts again if that field comes back.
pub live warnings = {
  var found = List<Text>()
  if @texts.has(line_name) { found.push(warning("The line", :title, design.own.name)) }
  route = design.own.route()
  for index, entry in design.own.entries {
    for column in Column.all {
      if not (@texts.has(place_of(index, column)) and line_table.has_field(entry, column)) {
        continue
      }

      found.push(warning(format.section_name(route, index), column, line_table.cell(entry, column)))
    }
  }

  found
}

fn warning(owner: Str, column: Column, accepted: Str) -> Text {
  used = match column {
    :title => "“{accepted}”"
    :roof if accepted.is_empty() => "open sky"
    else => "{accepted} {column.unit}"
  }

  "{owner}'s {column.label} was refused, and {used} was used instead."
}
