// Sets of category codes, as a model's file writes them: in 32-bit words, lowest bit first.

pub spec fn has(set: [u32], code: Int) -> Bool {
  0 <= code < 32 * set.size and has_bit32(set[code / 32], code % 32)
}

// A missing value is in no set.
pub spec fn has_cell(set: [u32], cell: F64) -> Bool {
  cell.to_int() is some(code) and has(set, code)
}

pub fn contains(set: [u32], code: Int) -> Bool {
  claim result == has(set, code)

  code >= 0 and set.get(code / 32) is some(word) and (word >> (code % 32)) & 1 == 1
}

pub fn is_empty(set: [u32]) -> Bool {
  claim result == (first_from(set, 0) is none)

  set.all(word => word == 0)
}

// Returns the lowest code in the set that's `start` or more.
pub fn first_from(set: [u32], start: Size) -> Size? {
  claim if result is some(found) { found >= start and has(set, found) }
  claim every code: Int {
    if code >= start and has(set, code) { result is some(found) and found <= code }
  }

  // A set that has a large code is mostly empty words.
  for at in start / 32..set.size {
    if set[at] == 0 { continue }
    for code in max(start, 32 * at)..32 * at + 32 {
      if contains(set, code) { return code }
    }
  }

  none
}

pub fn intersection(a: [u32], b: [u32]) -> List<u32> {
  claim every code: Int { has(result, code) == (has(a, code) and has(b, code)) }

  List.filled_by(min(a.size, b.size), at => a[at] & b[at])
}

pub fn union(a: [u32], b: [u32]) -> List<u32> {
  claim every code: Int { has(result, code) == (has(a, code) or has(b, code)) }

  List.filled_by(max(a.size, b.size), at => word_at(a, at) | word_at(b, at))
}

pub fn difference(a: [u32], b: [u32]) -> List<u32> {
  claim every code: Int { has(result, code) == (has(a, code) and not has(b, code)) }

  List.filled_by(a.size, at => a[at] & ~word_at(b, at))
}

// A set has no codes beyond its last word.
fn word_at(set: [u32], at: Size) -> u32 { set.get(at) else 0 }
