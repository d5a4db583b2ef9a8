// The sheet's warning of text that the own line's fields have refused, if there is any.
import ../design
import ../format
import ../rules/line_table { Column }
import ../typing

pub view Refusals() {
  live found = warnings()

  if not @found.is_empty() {
    <div class="alert warning refusals" role="alert">
      <strong>"This verdict doesn't use all that was typed under Edit line."</strong>
      <ul>
        for index, warning in @found key index { <li>{warning}</li> }
      </ul>
    </div>
  }
}

// There's one for each refused field that the editor shows, in its order. Text in a field that
// another turn or structure has hidden counts again if that field comes back.
fn warnings() -> List<Text> {
  var found = List<Text>()
  if typing.is_refused(:line_name) { found.push(describe("The line", :title, design.own.name)) }
  route = design.own.route()
  for index, section in design.edited.sections {
    for column in Column.all {
      if typing.is_refused(:cell(section.id, column))
          and line_table.has_field(section.entry, column) {
        owner = format.section_name(route, index)
        found.push(describe(owner, column, line_table.cell(section.entry, column)))
      }
    }
  }

  found
}

fn describe(owner: Str, column: Column, accepted: Str) -> Text {
  used = match column {
    :title => "“{accepted}”"
    :roof if accepted.is_empty() => "open sky"
    else => "{accepted} {column.unit}"
  }

  "{owner}'s {column.label} was refused, and {used} was used instead."
}
