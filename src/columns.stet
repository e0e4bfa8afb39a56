// What a caller may send for a feature, and the number that the trees read for it.
import json { Json }
import ./forest { Forest }

// A number is kept as it was written, since a float could round it to some category's.
pub type Cell = number(json.Number) | text(Text) | bool(Bool)

pub Cell is Json { tag = :untagged }

// How one feature's cells are read.
pub type Column = by_value | by_code

pub fn columns_for(model: Forest) -> List<Column> {
  model.features.map(feature => if feature.is_categorical {
    Column.by_code
  } else {
    Column.by_value
  })
}

// What a cell of this column has to be.
pub table Column.noun(self) -> Str {
  :by_value => "number"
  :by_code  => "code"
}

// Returns none if the cell is wrong for this column.
pub fn Column.read(self, cell: Cell) -> F64? {
  claim if result is some(value) { value.is_finite() }

  match (self, cell) {
    (:by_value, :number(number)) => finite_value(number)

    // A code that a float can't hold exactly is far beyond any set, and so is what it's read as.
    (:by_code, :number(number)) if is_code(number) => finite_value(number) else F64.max_value()
    else => none
  }
}

fn finite_value(number: json.Number) -> F64? {
  value = try number.float()
  if value.is_finite() { value } else { none }
}

// Spells a number's exact value in just one way, such as 20, 0.5, 1.5e-7 or 1.5e+30.
fn exact(number: json.Number) -> Text {
  json.normalize(number.source) catch _ { panic("a number is JSON") }
}

// Whether a number is whole, and 0 or more.
fn is_code(number: json.Number) -> Bool {
  spelled = exact(number)
  (digits, exponent) = spelled.cut('e')
  if digits.starts_with("-") or exponent is some(power) and power.starts_with("-") { return false }
  (_, some(fraction)) = digits.cut('.') else return true
  power = exponent else return false

  // An exponent that's too long for an Int is more than any fraction's length.
  power.to_int() is not some(places) or places >= fraction.size
}
