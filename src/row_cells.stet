// The cells of a row that a planner fills in, as text.
import ./network { Row }

pub table Field | heading: Str {
  row_name      | "Name"
  fed_by        | "Fed by"
  part          | "Part"
  meters        | "Meters"
  splices       | "Spl"
  connectors    | "Con"
}

pub fn text(row: Row, field: Field) -> Text {
  match field {
    :row_name => row.name
    :fed_by => (row.fed_by else "") + (if row.leg is :tap { ":tap" } else { "" })
    :part => "{row.part}"
    :meters => "{row.cable.meters}"
    :splices => "{row.cable.splices}"
    :connectors => "{row.cable.connectors}"
  }
}
