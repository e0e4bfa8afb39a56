// What a caller may send for a feature, and the number that the trees read for it.
import json { Json }
import ./forest { Feature, Forest, Split }
import ./sets

// Any value that a caller sends. A number is kept as it was written, since a float could round it
// to some category's. No feature takes a list or an object, but they're read so that they can be
// blamed in their turn. The Box keeps every other cell small.
pub type Cell =
  | number(json.Number)
  | text(Text)
  | bool(Bool)
  | list(List<json.RawJson>)
  | object(Box<Map<Text, json.RawJson>>)

pub Cell is Json { tag = :untagged }

// The name of a category. Unlike a Cell, it's never a list or an object, and two are equal exactly
// when they name the same category.
type Label = number(ExactNumber) | text(Text) | bool(Bool)

Label is Json { tag = :untagged }

// A number's exact value, spelled in just one way, so that 20 equals 2e1.
type ExactNumber { spelling: Text }

// One that's too long to respell, at over 1 GiB, only equals a number that's written the same.
fn ExactNumber.of(number: json.Number) -> ExactNumber {
  ExactNumber { spelling: json.normalize(number.source) catch _ { copy number.source } }
}

ExactNumber is StandIn {
  fn stand_in(self) -> json.Number { json.Number.of(@spelling) else panic("it's still a number") }
  fn from_stand_in(take number: json.Number) -> ExactNumber? { ExactNumber.of(number) }
}

fn Cell.label(self) -> Label? {
  match self {
    :number(number) => Label.number(ExactNumber.of(number))
    :text(text) => Label.text(text)
    :bool(flag) => Label.bool(flag)
    :list(_) | :object(_) => none
  }
}

// One feature's labels, as the file lists them. A label's code is its position.
pub type Labels { list: List<Label>, codes: Map<Label, Size> }
  claim every code, label in @list { @codes.get(label) == code }
  claim every label, code in @codes { code < @list.size and @list[code] == label }

// Why a model's labels can't be used.
pub type BadLabels =
  | repeated_line
  | malformed(Text)
  | repeated_label
  | unlabeled(feature: Size, code: Size)

pub fn BadLabels.explain(self, model: Forest) -> Text {
  match self {
    :repeated_line => "pandas_categorical is given twice"
    :malformed(why) => "pandas_categorical is malformed: {why}"
    :repeated_label => "pandas_categorical has a label twice in one list"
    :unlabeled(feature, code) => "{model.title_of(feature)} has no label for code {code}"
  }
}

fn Labels.of(take list: List<Label>) -> Labels {
  claim if succeeds { result.list == list }

  var codes = Map<Label, Size>()
  for code, label in list {
    if codes.has(label) { fail BadLabels.repeated_label }
    codes[label] = code
  }

  Labels { list, codes }
}

// Returns no lists for null, or if there's no line.
fn lists_in(lines: [Text]) -> List<Labels> {
  if lines.size > 1 { fail BadLabels.repeated_line }
  line = lines.first() else return []
  decoded = json.decode_strict<List<List<Label>>?>(line) catch e { fail BadLabels.malformed("{e}") }
  lists = take decoded else return []
  var found = List<Labels>()
  for list in take lists { found.push(Labels.of(list)) }
  found
}

// How one feature's cells are read.
pub type Column = by_value | by_code | by_label(Labels)

// Whether the lists go with the categorical features in order, or none is used as their counts
// differ.
spec fn is_pairing(columns: [Column], features: [Feature], lists: [Labels]) -> Bool {
  has_labels = lists.size == features.count(feature => feature.is_categorical)
  columns.size == features.size and every at, column in columns {
    earlier = features[..at].count(feature => feature.is_categorical)
    match column {
      :by_value => not features[at].is_categorical
      :by_code => features[at].is_categorical and not has_labels
      :by_label(labels) => features[at].is_categorical
        and has_labels
        and earlier < lists.size
        and labels.list == lists[earlier].list
    }
  }
}

fn pair(features: [Feature], lists: [Labels]) -> List<Column> {
  claim is_pairing(result, features, lists)

  has_labels = lists.size == features.count(feature => feature.is_categorical)
  var columns = List<Column>(), next: Size = 0
  for feature in features {
    if not feature.is_categorical {
      columns.push(:by_value)
    } else {
      columns.push(if has_labels { :by_label(lists[next]) } else { :by_code })
      next += 1
    }
  }

  columns
}

// Whether these are the columns that a model's file gives it.
pub spec fn are_columns_of(model: Forest, columns: [Column]) -> Bool {
  if model.is_numeric() {
    is_pairing(columns, model.features, [])
  } else {
    lists_in(model.label_lines) returns lists and is_pairing(columns, model.features, lists)
  }
}

// Returns a column for each feature. A model with no categorical feature ignores its label lines.
pub fn columns_for(model: Forest) -> List<Column> {
  require model.is_well_formed()

  claim if succeeds { are_columns_of(model, result) }
  claim if model.is_numeric() { succeeds }

  // Were there a code that no label stands for, the check could find a fall that no caller can
  // reach.
  claim if succeeds {
    every tree in model.trees {
      every node in tree.nodes {
        if node is :split(Split { feature, test: :in_set(set), .. })
            and result[feature] is :by_label(labels) {
          every code: Int {
            if sets.has(tree.sets[set], code) { code < labels.list.size }
          }
        }
      }
    }
  }

  if model.is_numeric() { return pair(model.features, []) }
  columns = pair(model.features, lists_in(model.label_lines))
  for tree in model.trees {
    for node in tree.nodes {
      :split(Split { feature, test: :in_set(set), .. }) = node else continue
      :by_label(labels) = columns[feature] else continue
      if sets.first_from(tree.sets[set], labels.list.size) is some(code) {
        fail BadLabels.unlabeled(feature, code)
      }
    }
  }

  columns
}

// What a cell of this column has to be.
pub table Column.noun(self) -> Str {
  :by_value    => "number"
  :by_code     => "code"
  :by_label(_) => "label"
}

// Returns none if the cell is wrong for this column.
pub fn Column.read(self, cell: Cell) -> F64? {
  claim if result is some(value) { value.is_finite() }

  // A label is read as its own position in this column's list, and nothing else is read at all.
  claim if self is :by_label(labels) {
    (result is not none) == (cell.label() is some(sent) and labels.list.has(sent))
      and every code, label in labels.list {
        if cell.label() == label { result == F64(code) }
      }
  }

  claim if cell is :list(_) | :object(_) { result is none }

  match (self, cell) {
    (:by_value, :number(number)) => finite_value(number)

    // A code that a float can't hold exactly is far beyond any set, and so is what it's read as.
    (:by_code, :number(number)) if is_code(number) => finite_value(number) else F64.max_value()
    (:by_label(labels), _) => labels.codes.get(try cell.label()).map(code => F64(code))
    else => none
  }
}

fn finite_value(number: json.Number) -> F64? {
  value = try number.float()
  if value.is_finite() { value } else { none }
}

// Whether a number is whole, and 0 or more.
fn is_code(number: json.Number) -> Bool {
  (digits, exponent) = number.source.cut(if number.source.has('E') { 'E' } else { 'e' })
  last = digits.bytes.find_last_where(byte => byte is '1'..='9') else return true  // It's 0.
  if digits.starts_with("-") { return false }

  // The exponent has to move the point past the last digit that isn't 0. If it's too large for an
  // Int, its sign decides.
  point = digits.find_or_end('.')
  needed = if last > point { last - point } else { last + 1 - point }
  power = exponent else "0"
  if power.to_int() is some(places) { places >= needed } else { not power.starts_with("-") }
}
