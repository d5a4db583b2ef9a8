// The offer's findings, with a row for each section.
import fields
import extra/data_table { column }
import ../rules/offer { Finding, Offer }
import ../rules/own_line
import ../units { Units }

// A table's usual page is shorter than the longest line.
pub const every_row = data_table.Query { page_size: own_line.max_sections }

// The table sorts by these fields, so the figures stay numbers until they're drawn.
data SectionRow {
  number: Int,
  name: Text,
  curve: Text,
  middle: Int,
  ends: Int,
  roof: Int?,
  axle_limit: Int,
  allowed_payload: Int,
  is_cleared: Bool,
}

pub SectionRow is fields.Fields

fn SectionRow.new(index: Int, finding: Finding, units: Units) -> SectionRow {
  SectionRow {
    number: index + 1,
    name: finding.section.name,
    curve: units.curve(finding.section.curve),
    middle: finding.clearance.middle,
    ends: finding.clearance.ends,
    roof: finding.clearance.roof,
    axle_limit: finding.axle_limit,
    allowed_payload: finding.allowed_payload,
    is_cleared: finding.is_cleared(),
  }
}

pub view SectionTable(offer: Offer, units: Units) {
  var query = every_row
  live rows = List.filled_by(offer.findings.size, it => SectionRow(it, offer.findings[it], units))
  live columns = [
    column("number", "Section", numeric: false),
    column("curve", "Curve", sortable: false),
    column("middle", "Middle"),
    column("ends", "Ends"),
    column("roof", "Headroom"),
    column("axle_limit", "Axle limit"),
    column("allowed_payload", "Payload"),
    column("is_cleared", "Verdict"),
  ]
  live table = data_table.table(
    @rows,
    row => "{row.number}",
    @columns,
    query: @query,
    default_sort: "number",
    on.query: @query = value,
  )

  <data_table.Table table={@table} label="Clearance left in each section">
    view cell(row, field) {
      match field {
        "number" => <span class="section-name">"{row.number}. {row.name}"</span>
        "curve" => "{row.curve}"
        "middle" => <Room left={row.middle} units={units}/>
        "ends" => <Room left={row.ends} units={units}/>
        "roof" => if row.roof is some(roof) {
          <Room left={roof} units={units}/>
        } else {
          <span class="muted">"Open sky"</span>
        }
        "axle_limit" => "{units.limit(row.axle_limit)}"
        "allowed_payload" => "{units.limit(row.allowed_payload)}"
        else => <Verdict is_cleared={row.is_cleared}/>
      }
    }
  </data_table.Table>
}

view Room(left: Int, units: Units) {
  <span class.fails={left < 0}>{units.clearance(left)}</span>
}

view Verdict(is_cleared: Bool) {
  if is_cleared {
    <span class="badge success">"Cleared"</span>
  } else {
    <span class="badge danger">"Excluded"</span>
  }
}
