// A tree of one split, as the library would report it. Its left leaf is 0.
pub fn one_split(feature: Size, test: Test = :at_most(1.5, true, false), right: F64 = 1.0) -> Tree {
  Tree { nodes: [:split(Split { feature, test, left: 1, right: 2 }), :leaf(0.0), :leaf(right)] }
}
