//! Scores batches of rows.

use crate::{Ensemble, Split, Test, Tree};

/// Rows go through each tree in blocks of this many, so that the tree stays in the cache.
const BLOCK_ROWS: usize = 256;

/// LightGBM counts a value as zero if it's no further from 0 than this.
const ZERO_LIMIT: f64 = 1.0000000180025095e-35;

impl Ensemble {
    /// Scores the rows that lie end to end in `cells`, where NaN is a missing value.
    ///
    /// A row's leaves are added to 0 in the order of the trees, wherever the row is in the batch.
    /// Any other order would round differently, and could make a score fall by a hair.
    pub fn predict(&self, cells: &[f64], row_count: usize) -> Vec<f64> {
        let width = self.features.len();
        assert_eq!(cells.len(), row_count * width, "each row needs a cell for each feature");

        let mut scores = vec![0.0; row_count];
        for (rows, scores) in cells.chunks(BLOCK_ROWS * width).zip(scores.chunks_mut(BLOCK_ROWS)) {
            for tree in &self.trees {
                match (!tree.sets.is_empty(), tree.has_zero_splits) {
                    (false, false) => tree.add_leaves::<false, false>(rows, width, scores),
                    (false, true) => tree.add_leaves::<false, true>(rows, width, scores),
                    (true, false) => tree.add_leaves::<true, false>(rows, width, scores),
                    (true, true) => tree.add_leaves::<true, true>(rows, width, scores),
                }
            }
        }
        scores
    }

    /// No score is further from 0 than this.
    pub(crate) fn score_bound(&self) -> f64 {
        let largest_leaf =
            |tree: &Tree| tree.leaves.iter().map(|leaf| leaf.abs()).fold(0.0, f64::max);
        self.trees.iter().map(largest_leaf).sum()
    }
}

impl Tree {
    /// Adds the leaf that each row of a block reaches to that row's score.
    ///
    /// The rows go down together, a level at a time, and numeric splits have no branch that depends
    /// on their values. That lets the processor work on several at once, with nothing to mispredict.
    fn add_leaves<const SETS: bool, const ZEROS: bool>(
        &self,
        rows: &[f64],
        width: usize,
        scores: &mut [f64],
    ) {
        let mut nodes = [0; BLOCK_ROWS];

        // The first `count` of these are the rows that have yet to reach a leaf.
        let mut moving: [usize; BLOCK_ROWS] = std::array::from_fn(|row| row);
        let mut count = if self.splits.is_empty() { 0 } else { scores.len() };
        while count > 0 {
            for at in 0..std::mem::take(&mut count) {
                let row = moving[at];
                let split = &self.splits[nodes[row]];
                nodes[row] = self.child::<SETS, ZEROS>(split, rows[row * width + split.feature]);
                moving[count] = row;
                count += usize::from(nodes[row] < self.splits.len());
            }
        }

        for (score, node) in scores.iter_mut().zip(nodes) {
            *score += self.leaves[node - self.splits.len()];
        }
    }

    /// Trees with no sets, or no splits that take zero as missing, get their own copies of this,
    /// since looking for those would slow them down.
    fn child<const SETS: bool, const ZEROS: bool>(&self, split: &Split, cell: f64) -> usize {
        let goes_left = match split.test {
            Test::AtMost { threshold, missing_goes_left, zero_is_missing } => {
                let is_missing_zero = ZEROS & zero_is_missing & (cell.abs() <= ZERO_LIMIT);
                ((cell <= threshold) & !is_missing_zero)
                    | ((cell.is_nan() | is_missing_zero) & missing_goes_left)
            }
            Test::InSet(set) => SETS && !cell.is_nan() && has(&self.sets[set], cell as i64),
        };
        split.children[usize::from(!goes_left)]
    }
}

fn has(set: &[u32], code: i64) -> bool {
    let Ok(code) = usize::try_from(code) else { return false };
    set.get(code / 32).is_some_and(|word| word >> (code % 32) & 1 == 1)
}
