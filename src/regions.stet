// The values that each feature can have on the way to a node, which together make a *region*.
import ./forest { Feature, is_zero, zero_limit }
import ./sets

pub type Side = left | right

pub fn Side.opposite(self) -> Side {
  if self == :left { :right } else { :left }
}

// Whether `to` lies on this side of `from`, where lower numbers are to the left.
pub spec fn Side.is_way(self, from: F64, to: F64) -> Bool {
  if self == :left { to <= from } else { to >= from }
}

// The numbers between two limits, and perhaps the missing value.
pub data Range { above: F64, up_to: F64, may_be_missing: Bool }

fn Range.whole() -> Range {
  Range { above: -F64.infinity(), up_to: F64.max_value(), may_be_missing: true }
}

pub fn Range.is_empty(self) -> Bool { not (@above < @up_to or @may_be_missing) }

spec fn Range.has(self, cell: F64) -> Bool {
  if cell.is_nan() { @may_be_missing } else { @above < cell <= @up_to }
}

// The values that an ordinary numeric split sends to one side.
pub fn Range.narrow(self, threshold: F64, missing_goes_left: Bool, side: Side) -> Range {
  proved require not threshold.is_nan()

  claim every cell: F64 {
    goes_left = if cell.is_nan() { missing_goes_left } else { cell <= threshold }
    result.has(cell) == (@has(cell) and goes_left == (side == :left))
  }

  // `min` and `max` are slower than these tests, since they have to look for NaN.
  may_be_missing = @may_be_missing and missing_goes_left == (side == :left)
  match side {
    :left => {
      up_to = if threshold < @up_to { threshold } else { @up_to }
      Range { above: @above, up_to, may_be_missing }
    }
    :right => {
      above = if threshold > @above { threshold } else { @above }
      Range { above, up_to: @up_to, may_be_missing }
    }
  }
}

// The highest number that's lower than every zero.
const below_zero = (-zero_limit).nextafter(-1.0)

// The numbers that are lower than every zero, or higher.
pub fn Range.beside_zero(self, side: Side) -> Range {
  claim every cell: F64 {
    result.has(cell)
      == (@has(cell) and if side == :left { cell < -zero_limit } else { cell > zero_limit })
  }

  match side {
    :left => @narrow(below_zero, false, :left)
    :right => @narrow(zero_limit, true, :right)
  }
}

fn Range.zeros(self) -> Range {
  claim every cell: F64 { result.has(cell) == (@has(cell) and is_zero(cell)) }

  @narrow(below_zero, true, :right).narrow(zero_limit, false, :left)
}

// The values that a numeric feature can have on the way to a node. A split that takes zero as
// missing sets the zeros apart from their neighbors. Below one, `for_zeros` says which zeros are
// left, and `range` only speaks for the other values.
pub data Numbers { range: Range, for_zeros: Range? = none }

pub spec fn Numbers.has(self, cell: F64) -> Bool {
  if @for_zeros is some(zeros) and is_zero(cell) { zeros.has(cell) } else { @range.has(cell) }
}

pub fn Numbers.zeros(self) -> Range { (@for_zeros else @range).zeros() }

pub fn Numbers.is_empty(self) -> Bool {
  if @for_zeros is none { return @range.is_empty() }
  not @range.may_be_missing
    and @range.beside_zero(:left).is_empty()
    and @zeros().is_empty()
    and @range.beside_zero(:right).is_empty()
}

pub spec fn Numbers.is_inhabited(self) -> Bool {
  not @is_empty() and @range.up_to <= F64.max_value()
}

pub spec fn Numbers.is_within(self, other: Numbers) -> Bool {
  (@is_empty() or @is_inhabited()) and every cell: F64 {
    if @has(cell) { other.has(cell) }
  }
}

spec fn Numbers.example(self) -> F64 {
  claim if @is_inhabited() { @has(result) }

  if @range.may_be_missing { return F64.nan() }
  if @for_zeros is none { return @range.up_to }
  if not @zeros().is_empty() { return @zeros().up_to }
  if @range.beside_zero(:left).is_empty() { @range.up_to } else { @range.beside_zero(:left).up_to }
}

// The values that a numeric split sends to one side.
pub fn Numbers.narrow(self, test: forest.Test, side: Side) -> Numbers {
  proved require test is :at_most(limit, _, _) and not limit.is_nan()

  claim test is :at_most(threshold, missing_goes_left, zero_is_missing) and every cell: F64 {
    is_missing = cell.is_nan() or (zero_is_missing and is_zero(cell))
    goes_left = if is_missing { missing_goes_left } else { cell <= threshold }
    result.has(cell) == (@has(cell) and goes_left == (side == :left))
  }

  :at_most(threshold, missing_goes_left, zero_is_missing) = test else panic("the split is numeric")
  for_zeros: Range? = if not zero_is_missing {
    @for_zeros.map(zeros => zeros.narrow(threshold, missing_goes_left, side))
  } else if missing_goes_left == (side == :left) {
    @zeros()
  } else {
    Range { above: 0.0, up_to: 0.0, may_be_missing: false }
  }

  Numbers { range: @range.narrow(threshold, missing_goes_left, side), for_zeros }
}

// The numbers that lie on one side of a threshold, wherever a split sends them. A missing value is
// neither higher nor lower than another, so it's on neither side.
pub fn Numbers.beside(self, threshold: F64, side: Side) -> Numbers {
  proved require not threshold.is_nan()

  @narrow(:at_most(threshold, missing_goes_left: side != :left, zero_is_missing: false), side)
}

// The values that a categorical feature can have on the way to a node.
pub type Codes =
  | among(List<u32>)    // the codes in a set
  | outside(List<u32>)  // every other code, and the missing value

pub fn Codes.is_empty(self) -> Bool { self is :among(set) and sets.is_empty(set) }

spec fn Codes.has(self, cell: F64) -> Bool {
  match self {
    :among(set) => sets.has_cell(set, cell)
    :outside(set) => not sets.has_cell(set, cell)
  }
}

// The values that a split by `set` sends to one side.
pub fn Codes.narrow(self, set: [u32], side: Side) -> Codes {
  claim every cell: F64 {
    result.has(cell) == (@has(cell) and sets.has_cell(set, cell) == (side == :left))
  }

  match (self, side) {
    (:among(codes), :left) => :among(sets.intersection(codes, set))
    (:among(codes), :right) => :among(sets.difference(codes, set))
    (:outside(codes), :left) => :among(sets.difference(set, codes))
    (:outside(codes), :right) => :outside(sets.union(codes, set))
  }
}

// A region has one of these for each feature. Splits only narrow the half that suits the feature.
// It isn't a variant, since that slowed the check of numeric splits.
pub data Values { numbers: Numbers, codes: Codes }

pub fn Values.whole() -> Values {
  Values { numbers: Numbers { range: Range.whole() }, codes: :outside([]) }
}

spec fn Values.has(self, cell: F64) -> Bool { @numbers.has(cell) and @codes.has(cell) }

pub spec fn is_in(region: [Values], row: [F64]) -> Bool {
  row.size == region.size and every feature in 0..row.size { region[feature].has(row[feature]) }
}

// Whether a region has a row, and only has rows of finite or missing values. The check never enters
// any other region, which is why each fall that it finds is real.
pub spec fn is_inhabited(features: [Feature], region: [Values]) -> Bool {
  region.size == features.size and every at, values in region { values.is_inhabited(features[at]) }
}

spec fn Values.is_inhabited(self, feature: Feature) -> Bool {
  if feature.is_categorical {
    not @codes.is_empty() and identical(@numbers, Numbers { range: Range.whole() })
  } else {
    @numbers.is_inhabited() and @codes is :outside(set) and set.size == 0
  }
}

spec fn Values.example(self, feature: Feature) -> F64 {
  claim if @is_inhabited(feature) { @has(result) }

  if not feature.is_categorical { return @numbers.example() }
  if @codes is :among(set) and sets.first_from(set, 0) is some(code) {
    F64(code)
  } else {
    F64.nan()
  }
}

pub spec fn some_row_in(features: [Feature], region: [Values]) -> [F64] {
  claim if is_inhabited(features, region) { is_in(region, result) }

  range_list(0, min(features.size, region.size)).map(at => region[at].example(features[at]))
}
