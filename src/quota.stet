// How large a table may be. It's measured in the flat shape, so that the whole of it can always be
// joined in one request and restructured in one change.
import error

const max_rows = 200_000
const max_cells = 4_000_000
const max_text_bytes = 32_000_000
const max_records = 500_000

// Relinking all of the largest table edits six million index entries, which is far more than the
// store's usual 64 MiB.
pub const max_change_bytes = 1 << 30

pub fn check_size(rows: Int, width: Int, text_bytes: Int) {
  claim succeeds == (rows <= 200_000 and rows * width <= 4_000_000 and text_bytes <= 32_000_000)

  if rows > max_rows or rows * width > max_cells or text_bytes > max_text_bytes {
    fail error.new(
      413,
      "A table holds up to {max_rows} rows, {max_cells} cells and {max_text_bytes} bytes of text.",
      code: "table_too_large",
    )
  }
}

pub fn check_records(records: Int) {
  claim succeeds == (records <= 500_000)

  if records > max_records {
    fail error.new(
      413,
      "A table's collections hold up to {max_records} records in all.",
      code: "table_too_large",
    )
  }
}

test "a table may reach each limit, and pass none" {
  check_size(200_000, 20, 32_000_000)
  check_records(500_000)
  expect check_records(500_001) fails error.Error { status: 413, .. }
  expect check_size(200_001, 1, 0) fails error.Error { status: 413, .. }
  expect check_size(40_001, 100, 0) fails error.Error { status: 413, .. }
  expect check_size(1, 1, 32_000_001) fails error.Error { status: 413, .. }
}
