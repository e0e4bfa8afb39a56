//! The Rust side of library.stet.

// stet writes this module, which has the types of library.stet.
mod stet;

use std::sync::OnceLock;

pub struct Ensemble {
    file: Vec<u8>,
    parsed: OnceLock<Result<trees::Ensemble, String>>,
}

impl Ensemble {
    pub fn open(file: &[u8]) -> Ensemble {
        Ensemble { file: file.to_vec(), parsed: OnceLock::new() }
    }

    pub fn forest(&self) -> Result<stet::Forest, Box<dyn std::error::Error>> {
        let ensemble = self.parsed()?;
        Ok(stet::Forest {
            features: ensemble.features.iter().map(export_feature).collect(),
            trees: ensemble.trees.iter().map(export_tree).collect(),
            label_lines: ensemble.label_lines.clone(),
        })
    }

    pub fn predict(&self, cells: &[f64], row_count: usize) -> Vec<f64> {
        self.parsed().expect("only a model that was read is scored").predict(cells, row_count)
    }

    fn parsed(&self) -> Result<&trees::Ensemble, &str> {
        let parsed = self.parsed.get_or_init(|| trees::lightgbm::parse(&self.file));
        parsed.as_ref().map_err(String::as_str)
    }
}

fn export_feature(feature: &trees::Feature) -> stet::Feature {
    let constraint = match feature.constraint {
        trees::Constraint::Increasing => stet::Constraint::Increasing,
        trees::Constraint::Decreasing => stet::Constraint::Decreasing,
        trees::Constraint::Free => stet::Constraint::Free,
    };
    stet::Feature { name: feature.name.clone(), constraint, is_categorical: feature.is_categorical }
}

fn export_tree(tree: &trees::Tree) -> stet::Tree {
    let splits = tree.splits.iter().map(|split| {
        let trees::Split { feature, test, children: [left, right] } = *split;
        stet::Node::Split(stet::Split { feature, test: export_test(test), left, right })
    });
    let leaves = tree.leaves.iter().map(|&value| stet::Node::Leaf(value));
    stet::Tree { nodes: splits.chain(leaves).collect(), sets: tree.sets.clone() }
}

fn export_test(test: trees::Test) -> stet::Test {
    match test {
        trees::Test::AtMost { threshold, missing_goes_left, zero_is_missing } => {
            stet::Test::AtMost { threshold, missing_goes_left, zero_is_missing }
        }
        trees::Test::InSet(set) => stet::Test::InSet(set),
    }
}
