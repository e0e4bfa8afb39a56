//! Scores batches of rows.

use crate::{Ensemble, Node, Tree};

/// Rows go through each tree in blocks of this many, so that the tree stays in the cache.
const BLOCK_ROWS: usize = 64;

impl Ensemble {
    /// Scores the rows that lie end to end in `cells`, where NaN is a missing value.
    ///
    /// A row's leaves are added to 0 in the order of the trees, wherever the row is in the batch.
    /// Any other order would round differently, and could make a score fall by a hair.
    pub fn predict(&self, cells: &[f64], row_count: usize) -> Vec<f64> {
        let width = self.features.len();
        assert_eq!(cells.len(), row_count * width, "each row needs a cell for each feature");

        let mut scores = vec![0.0; row_count];
        for (rows, scores) in cells.chunks(BLOCK_ROWS * width).zip(scores.chunks_mut(BLOCK_ROWS)) {
            for tree in &self.trees {
                for (row, score) in rows.chunks_exact(width).zip(scores.iter_mut()) {
                    *score += tree.value(row);
                }
            }
        }
        scores
    }

    /// No score is further from 0 than this.
    pub(crate) fn score_bound(&self) -> f64 {
        let magnitude = |node: &Node| match node {
            Node::Leaf(value) => value.abs(),
            Node::Split(_) => 0.0,
        };
        self.trees.iter().map(|tree| tree.nodes.iter().map(magnitude).fold(0.0, f64::max)).sum()
    }
}

impl Tree {
    fn value(&self, row: &[f64]) -> f64 {
        let mut at = 0;
        loop {
            match &self.nodes[at] {
                Node::Leaf(value) => return *value,
                Node::Split(split) => {
                    let cell = row[split.feature];
                    let goes_left =
                        (cell <= split.threshold) | (cell.is_nan() & split.missing_goes_left);
                    at = if goes_left { split.left } else { split.right };
                }
            }
        }
    }
}
