fn cell(source: Str) -> Cell { json.decode_strict<Cell>(source) }

test "a code is a whole number, 0 or more, however it's written and however large" {
  (source, value) = each(
    ("0", 0.0),
    ("-0.0", 0.0),
    ("33", 33.0),
    ("33.000", 33.0),
    ("3.3e1", 33.0),
    ("3300E-2", 33.0),
    ("330.0e-0000000000000000000000001", 33.0),
    ("0.33E+2", 33.0),
    ("0e-99999999999999999999", 0.0),
    ("18446744073709551617", 18446744073709551616.0),
    ("1.000000000000000000000000000001e30", 1e30),
    ("1e999", F64.max_value()),
    ("1.5e99999999999999999999", F64.max_value()),
  )

  expect Column.by_code.read(cell(source)) == value
}

test "nothing else is a code, even if a float would round it to one" {
  for source in [
    "-1",
    "1.5",
    "1e-7",
    "3300e-3",
    "0.33E1",
    "1e-99999999999999999999",
    "-1e999",
    "1e-999",
    "1.0000000000000000001",
    "9007199254740992.5",
    "1.0000000000000000000000000000001e30",
    `"1"`,
    "true",
  ] {
    expect Column.by_code.read(cell(source)) is none
  }
}

test "a numeric feature's cell is read as the float that JSON's own reader gives" (value: F64) {
  if not value.is_finite() { return }
  source = json.encode(value)
  expect Column.by_value.read(cell(source))?.bits() == json.decode<F64>(source).bits()
}

test "a numeric feature takes nothing else" {
  expect Column.by_value.read(cell(each(`"1"`, `"NaN"`, "false", "1e999", "-1e999"))) is none
}

test "a number is a code exactly when its plainest spelling is all digits" (
  whole: u16,
  hundredths: u8,
  power: i8,
) {
  source = "{whole}.{(Int(hundredths) % 100).zero_pad(2)}e{Int(power) % 6}"
  expect (Column.by_code.read(cell(source)) is not none)
    == json.normalize(source).bytes.all(byte => byte.is_digit())
}
