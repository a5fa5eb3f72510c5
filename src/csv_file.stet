// A flat table as CSV. As in Postgres's COPY, an empty cell is none unless it's in quotes.
import csv
import error
import ./flat { Cell, FlatRow, Header, Name, Row }
import ./quota

pub data Upload { header: Header, rows: List<Row> }

pub fn parse(bytes: [u8]) -> Upload {
  text = bytes.utf8() else fail error.bad_request("The file isn't UTF-8.", code: "bad_csv")
  read_table(text.trim_prefix("\u{feff}")) catch csv.ParseError(problem) {
    fail error.bad_request("Line {problem.line}: {problem.kind.message()}.", code: "bad_csv")
  }
}

fn read_table(text: Str) -> Upload {
  var reader = csv.reader_with_blank_lines(text, ',')
  reader.max_cells = flat.max_columns
  header = (if reader.next() { header_of(reader.row) } else { none }) else fail error.bad_request(
    "The first line has to give each column a different name, of 1 to 200 bytes.",
    code: "bad_csv",
  )

  var rows = List<Row>(), nulls = List<Bool>()
  while reader.next_with_nulls(edit nulls) {
    // A blank line is only a row if the table has one column.
    if header.size > 1 and nulls == [true] { continue }
    if nulls.size != header.size {
      fail csv.ParseError { line: reader.line, kind: :wrong_cell_count }
    }

    // A cell takes far more memory than its comma, so this can't wait until all have been read.
    quota.check_size(rows.size + 1, header.size, text_bytes: 0)
    rows.push(List<Cell>.filled_by(header.size, at => if nulls[at] {
      none
    } else {
      reader.row[at]
    }))
  }

  Upload { header, rows }
}

fn header_of(cells: [Text]) -> Header? {
  var names = List<Name>()
  for cell in cells { names.push(try Name.of(cell)) }
  Header.of(names)
}

pub fn format(header: Header, rows: [FlatRow]) -> Text {
  var file = ""
  csv.add_exact_row(edit file, header, ',', line_ending: :lf)
  for row in rows {
    texts: List<Text> = row.cells.map(cell => cell else "")
    csv.add_row_with_nulls(edit file, texts, row.cells.map(cell => cell is none), ',')
  }

  file
}
