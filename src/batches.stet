// Turns a caller's rows into the cells that the library scores, in two steps. `read_rows` turns
// Cells into numbers, and `flatten` lays the numbers end to end.
//
// Each step has to find the first bad row, since either may be the first to see a batch. For speed,
// a numeric model's batch is usually decoded straight to floats, and skips `read_rows`.
import ./columns { Cell, Column }
import ./forest { Forest }
import ./library

pub type BadRow =
  | wrong_width(row: Size, size: Size, width: Size)
  | wrong_cell(row: Size, feature: Size)

pub fn BadRow.explain(self, model: Forest, columns: [Column]) -> Text {
  match self {
    :wrong_width(row, size, width) =>
      "row {row} has {size.with_noun("feature", "features")}, but the model takes {width}"
    :wrong_cell(row, feature) =>
      "row {row}, {model.title_of(feature)}: not a {columns[feature].noun()}"
  }
}

// Whether a row has `width` cells, each of which is missing or is good for its feature.
spec fn is_good_row<T>(row: [T?], width: Int, is_good: fn(Int, T) -> Bool) -> Bool {
  row.size == width and every feature, cell in row {
    if cell is some(given) { is_good(feature, given) }
  }
}

// Whether this blames the first bad row, for its width if that's wrong, or else for its lowest bad
// feature.
spec fn BadRow.is_first_in<T>(
  self,
  rows: [List<T?>],
  width: Int,
  is_good: fn(Int, T) -> Bool,
) -> Bool {
  (:wrong_width(number, _, _) | :wrong_cell(number, _)) = self
  number < rows.size
    and (every row in rows[..number] { is_good_row(row, width, is_good) })
    and match self {
      :wrong_width(_, size, wanted) =>
        size == rows[number].size and size != width and wanted == width
      :wrong_cell(_, feature) => feature < rows[number].size == width
        and is_good_row(rows[number][..feature], feature, is_good)
        and rows[number][feature] is some(given)
        and not is_good(feature, given)
    }
}

spec fn can_read_cell(columns: [Column], feature: Int, cell: Cell) -> Bool {
  0 <= feature < columns.size and columns[feature].read(cell) is not none
}

// Whether each row has a cell for each column, which is missing or is one that the column reads.
pub spec fn can_read_batch(columns: [Column], sent: [List<Cell?>]) -> Bool {
  every row in sent {
    is_good_row(row, columns.size, (feature, cell) => can_read_cell(columns, feature, cell))
  }
}

// Whether each cell of `sent` was read by its own feature's column, and what's missing stayed so.
spec fn is_read_as(columns: [Column], sent: [Cell?], row: [F64?]) -> Bool {
  sent.size == columns.size and row.size == sent.size and every feature, cell in sent {
    match cell {
      some(given) =>
        row[feature] is not none and identical(row[feature], columns[feature].read(given))
      none => row[feature] is none
    }
  }
}

// Turns a caller's cells into the numbers and codes that the trees read.
pub fn read_rows(columns: [Column], sent: [List<Cell?>]) -> List<List<F64?>> {
  claim succeeds == can_read_batch(columns, sent)
  claim if succeeds {
    result.size == sent.size
      and can_score_batch(result, columns.size)
      and every number, row in sent { is_read_as(columns, row, result[number]) }
  }

  claim if fails BadRow(problem) {
    problem.is_first_in(
      sent,
      columns.size,
      (feature, cell) => can_read_cell(columns, feature, cell),
    )
  }

  var rows = List<List<F64?>>()
  for number, row in sent { rows.push(read_row(columns, number, row)) }
  rows
}

fn read_row(columns: [Column], number: Size, sent: [Cell?]) -> List<F64?> {
  if sent.size != columns.size { fail BadRow.wrong_width(number, sent.size, columns.size) }
  var row: List<F64?> = List.filled(sent.size, none)
  for feature, cell in sent {
    given = cell else continue
    value = columns[feature].read(given) else fail BadRow.wrong_cell(number, feature)
    row[feature] = value
  }

  row
}

// Whether a row has `width` numbers, each of which is missing or finite.
pub spec fn can_score_row(row: [F64?], width: Int) -> Bool {
  row.size == width and every cell in row {
    if cell is some(value) { value.is_finite() }
  }
}

pub spec fn can_score_batch(rows: [List<F64?>], width: Int) -> Bool {
  every row in rows { can_score_row(row, width) }
}

// A caller's row as the trees read it. Its numbers are unchanged, and what's missing stays missing.
pub spec fn cells_of(row: [F64?]) -> [F64] {
  claim result.size == row.size
  claim every at in 0..row.size {
    if row[at] is some(value) { identical(result[at], value) } else { result[at].is_nan() }
  }

  row.map(cell => cell else F64.nan())
}

// Lays rows end to end for the library. One of the wrong width would shift all those after it.
pub fn flatten(rows: [List<F64?>], width: Size) -> List<F64> {
  claim succeeds == can_score_batch(rows, width)
  claim if succeeds {
    result.size == rows.size * width and every number, row in rows {
      identical(library.row_at(result, width, number), cells_of(row))
    }
  }

  claim if fails BadRow(problem) {
    problem.is_first_in(rows, width, (_, value) => value.is_finite())
  }

  var cells = List<F64>()
  for number, row in rows {
    if row.size != width { fail BadRow.wrong_width(number, row.size, width) }
    if row.find_where(cell => cell is some(value) and not value.is_finite()) is some(feature) {
      fail BadRow.wrong_cell(number, feature)
    }

    for cell in row { cells.push(cell else F64.nan()) }
  }

  cells
}
