import ./forest { Feature, one_split }

test "each feature is missing in some row, and has a value in another if any split uses it" (
  last_feature: u8,
  choices: List<u8>,
) {
  width = Int(last_feature) + 1
  rows = rows_for(Forest {
    features: List.filled(width, Feature { name: "a", constraint: :free }),
    trees: choices.map(choice => one_split(Int(choice) % width)),
  })

  for feature in 0..width { expect rows.any(row => row[feature] is none) }
  for choice in choices { expect rows.any(row => row[Int(choice) % width] is not none) }
}
