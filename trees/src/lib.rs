//! Gradient-boosted tree ensembles.

pub mod lightgbm;
mod predict;

/// The way that a feature has to move for the score to be sure not to fall.
#[derive(Clone, Copy, PartialEq)]
pub enum Constraint {
    Increasing,
    Decreasing,
    Free,
}

pub struct Feature {
    pub name: String,
    pub constraint: Constraint,
    pub is_categorical: bool,
}

/// Says which values a split sends left.
#[derive(Clone, Copy)]
pub enum Test {
    AtMost {
        threshold: f64,
        missing_goes_left: bool,
        /// Whether zero goes the way that a missing value does, whatever the threshold.
        zero_is_missing: bool,
    },
    /// The codes in the tree's set of this number. A missing value goes right.
    InSet(usize),
}

pub struct Split {
    pub feature: usize,
    pub test: Test,
    /// The left and the right child, which are later nodes of the same tree.
    pub children: [usize; 2],
}

/// Nodes are numbered through the splits, in the file's order, and on through the leaves. Node 0 is
/// the root.
pub struct Tree {
    pub splits: Vec<Split>,
    pub leaves: Vec<f64>,
    /// A set holds the code c if bit c % 32 of its word c / 32 is 1.
    pub sets: Vec<Vec<u32>>,
    /// Whether any of its splits takes zero as missing.
    has_zero_splits: bool,
}

impl Tree {
    fn new(splits: Vec<Split>, leaves: Vec<f64>, sets: Vec<Vec<u32>>) -> Tree {
        let has_zero_splits = splits
            .iter()
            .any(|split| matches!(split.test, Test::AtMost { zero_is_missing: true, .. }));
        Tree { splits, leaves, sets, has_zero_splits }
    }
}

pub struct Ensemble {
    pub features: Vec<Feature>,
    pub trees: Vec<Tree>,
    /// What follows `pandas_categorical:` on each line that begins with it.
    pub label_lines: Vec<String>,
}
