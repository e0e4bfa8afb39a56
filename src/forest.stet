// An ensemble's features and trees, as plain data.

pub type Constraint = increasing | decreasing | free
pub data Feature { name: Text, constraint: Constraint }

// Sends a value left if it's at most the threshold. `left` and `right` are nodes of the same tree.
pub data Split { feature: Size, threshold: F64, missing_goes_left: Bool, left: Size, right: Size }
pub type Node = split(Split) | leaf(F64)

// The root comes first, and a split's position is its number in the model's file.
pub data Tree { nodes: List<Node> }
pub data Forest { features: List<Feature>, trees: List<Tree> }

// Whether a tree can be walked for rows of `width` features. Its splits refer to those features and
// to later nodes, and its leaves are finite.
pub fn is_well_formed(nodes: [Node], width: Size) -> Bool {
  nodes.size > 0 and every at in 0..nodes.size {
    match nodes[at] {
      :leaf(value) => value.is_finite()
      :split(split) => split.feature < width
        and not split.threshold.is_nan()
        and at < split.left < nodes.size
        and at < split.right < nodes.size
    }
  }
}

pub fn Forest.is_well_formed(self) -> Bool {
  @trees.all(tree => is_well_formed(tree.nodes, @features.size))
}
