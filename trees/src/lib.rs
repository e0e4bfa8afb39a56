//! Gradient-boosted tree ensembles.

pub mod lightgbm;
mod predict;

/// The way that a feature has to move for the score to be sure not to fall.
#[derive(Clone, Copy, PartialEq)]
pub enum Constraint {
    Increasing,
    Decreasing,
    Free,
}

pub struct Feature {
    pub name: String,
    pub constraint: Constraint,
}

/// Sends a value left if it's at most the threshold. `left` and `right` are later nodes of its tree.
pub struct Split {
    pub feature: usize,
    pub threshold: f64,
    pub missing_goes_left: bool,
    pub left: usize,
    pub right: usize,
}

pub enum Node {
    Split(Split),
    Leaf(f64),
}

/// The splits come first, in the file's order, and then the leaves. Node 0 is the root.
pub struct Tree {
    pub nodes: Vec<Node>,
}

pub struct Ensemble {
    pub features: Vec<Feature>,
    pub trees: Vec<Tree>,
}
