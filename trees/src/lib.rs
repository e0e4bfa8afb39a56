//! Gradient-boosted tree ensembles.

pub mod lightgbm;
mod predict;

/// The way that a feature has to move for the score to be sure not to fall.
#[derive(Clone, Copy, PartialEq)]
pub enum Constraint {
    Increasing,
    Decreasing,
    Free,
}

pub struct Feature {
    pub name: String,
    pub constraint: Constraint,
}

/// Sends a value left if it's at most the threshold.
pub struct Split {
    pub feature: usize,
    pub threshold: f64,
    pub missing_goes_left: bool,
    /// The left and the right child, which are later nodes of the same tree.
    pub children: [usize; 2],
}

/// Nodes are numbered through the splits, in the file's order, and on through the leaves. Node 0 is
/// the root.
pub struct Tree {
    pub splits: Vec<Split>,
    pub leaves: Vec<f64>,
}

pub struct Ensemble {
    pub features: Vec<Feature>,
    pub trees: Vec<Tree>,
}
