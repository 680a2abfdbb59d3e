// The cells of a row that a planner fills in, as text.
import ./decibels
import ./network { Name, Reading, Row }
import ./parts { Part }
import ./typed

pub table Field | heading: Str | label: Str   | hint: Str {
  row_name      | "Name"       | "Name"       | "Rows that it feeds follow the new name."
  fed_by        | "Fed by"     | "Feeder"     | "A row's name, or NAME:tap for the tap leg of an uneven splitter."
  part          | "Part"       | "Part"       | "home, joint, an even splitter like 1:8, or an uneven one like 10/90."
  meters        | "Meters"     | "Length"     | "Meters of cable from the feeder to here."
  splices       | "Spl"        | "Splices"    | "Splices between the feeder and here."
  connectors    | "Con"        | "Connectors" | "Pairs of connectors between the feeder and here."
  reading       | "Reading"    | "Reading"    | "dBm measured where the cable ends, dark for no light, or blank for none."
}

pub fn text(row: Row, field: Field) -> Text {
  match field {
    :row_name => row.name
    :fed_by => (row.fed_by else "") + (if row.leg is :tap { ":tap" } else { "" })
    :part => "{row.part}"
    :meters => "{row.cable.meters}"
    :splices => "{row.cable.splices}"
    :connectors => "{row.cable.connectors}"
    :reading => match row.reading {
      :dbm(measured) => decibels.typed_text(measured)
      :dark => "dark"
      none => ""
    }
  }
}

pub fn with_text(take row: Row, field: Field, entry: Str) -> Row {
  match field {
    :row_name => row.name = read_name(entry)
    :fed_by => {
      feeder = entry.strip_suffix(":tap") else entry
      row.fed_by = if entry.is_empty() { none } else { read_name(feeder) }
      row.leg = if feeder == entry { :main } else { :tap }
    }
    :part => row.part = Part.read(entry) else fail typed.Invalid { message: "Enter {field.hint}" }
    :meters => row.cable.meters = typed.meters(entry)
    :splices => row.cable.splices = typed.joint_count(entry)
    :connectors => row.cable.connectors = typed.joint_count(entry)
    :reading => row.reading = read_reading(entry)
  }

  row
}

fn read_name(entry: Str) -> Name {
  Name.of(entry) else fail typed.Invalid {
    message: "A name can't be blank, or hold a colon or a control character.",
  }
}

// LOS, for loss of signal, is what a home's receiver shows.
fn read_reading(entry: Str) -> Reading? {
  match entry.lower_ascii() {
    "" => none
    "dark" | "los" => :dark
    else => :dbm(typed.dbm(entry))
  }
}

test "each cell changes its own field, and no other" (row: Row, changed: Field) {
  entry = if changed is :part { "1:7" } else { "7" }
  edited = with_text(row, changed, entry)
  for field in Field.all {
    expect text(edited, field) == if field == changed { entry } else { text(row, field) }
  }
}
