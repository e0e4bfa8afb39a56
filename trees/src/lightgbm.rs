//! Reads the text that LightGBM's `save_model` writes.

use crate::{Constraint, Ensemble, Feature, Split, Test, Tree};
use std::collections::BTreeMap;
use std::str::FromStr;

/// Any other header field is refused, since it could change the score or hide a constraint.
const HEADER_FIELDS: [&str; 10] = [
    "version",
    "num_class",
    "num_tree_per_iteration",
    "label_index",
    "max_feature_idx",
    "objective",
    "feature_names",
    "monotone_constraints",
    "feature_infos",
    "tree_sizes",
];

/// LightGBM's own limit. It also limits a tree's depth, and so the stack that checking it takes.
const MAX_LEAVES: usize = 131_072;

/// Returns the ensemble, or says what's wrong with the file. Of several faults, it gives the first
/// in this order: the layout, the header, the lines below the header, the trees, the fields for
/// categories, and the size of the leaves.
pub fn parse(file: &[u8]) -> Result<Ensemble, String> {
    let text = std::str::from_utf8(file).map_err(|_| "the file isn't UTF-8")?;
    let lines: Vec<&str> = text.lines().filter(|line| !line.is_empty()).collect();
    let layout = Layout::new(&lines)?;
    let header = Fields::new(layout.header)?;
    let mut features = parse_header(&header, layout.trees.len())?;

    // The check of the lines has to know which features are categorical, so the trees are read
    // first. If one can't be, that check goes by the header alone, and its faults still come first.
    let drafts = parse_trees(&layout.trees, features.len()).or_else(|fault| {
        check_below_header(&layout, &features)?;
        Err(fault)
    })?;
    mark_categorical(&mut features, &drafts);
    check_below_header(&layout, &features)?;

    // A model that has no categorical feature ignores the fields for categories.
    let trees = if has_categories(&features) {
        check_feature_infos(&header, features.len())?;
        with_sets(drafts)?
    } else {
        drafts.into_iter().map(|draft| Tree::new(draft.splits, draft.leaves, Vec::new())).collect()
    };

    let ensemble = Ensemble { features, trees, label_lines: layout.label_lines };
    if !ensemble.score_bound().is_finite() {
        return Err("the leaves are so large that a score could overflow".into());
    }
    Ok(ensemble)
}

/// Where each part of a file is, among its nonempty lines.
struct Layout<'a> {
    header: &'a [&'a str],
    below_header: &'a [&'a str],
    /// Each tree's lines, the first of which is its title.
    trees: Vec<&'a [&'a str]>,
    /// The lines from `end of trees` on.
    trailer: &'a [&'a str],
    label_lines: Vec<String>,
}

impl<'a> Layout<'a> {
    fn new(lines: &'a [&'a str]) -> Result<Self, String> {
        if lines.first() != Some(&"tree") {
            return Err("the file isn't a LightGBM text model".into());
        }
        let end = lines.iter().position(|line| *line == "end of trees");
        let (body, trailer) = lines.split_at(end.ok_or("the file stops before 'end of trees'")?);
        let starts_tree = |line: &str| line.starts_with("Tree=");
        let header_end = body.iter().position(|line| starts_tree(line)).unwrap_or(body.len());
        let labels =
            lines.iter().filter_map(|line| line.trim().strip_prefix("pandas_categorical:"));
        Ok(Layout {
            header: &lines[1..header_end],
            below_header: &lines[header_end..],
            trees: body[header_end..].chunk_by(|_, next| !starts_tree(next)).collect(),
            trailer,
            label_lines: labels.map(String::from).collect(),
        })
    }
}

/// The `name=value` lines of one section.
struct Fields<'a>(BTreeMap<&'a str, &'a str>);

impl<'a> Fields<'a> {
    fn new(lines: &[&'a str]) -> Result<Self, String> {
        let mut fields = BTreeMap::new();
        for line in lines {
            let (name, value) = line.split_once('=').unwrap_or((line, ""));
            if fields.insert(name, value).is_some() {
                return Err(format!("{name} is given twice"));
            }
        }
        Ok(Fields(fields))
    }

    fn get(&self, name: &str) -> Option<&'a str> {
        self.0.get(name).copied()
    }

    fn list<T: FromStr>(&self, name: &str, count: usize) -> Result<Vec<T>, String> {
        parse_list(name, self.get(name), count)
    }

    /// Only spaces separate names, since one may hold a tab.
    fn names(&self, name: &str, count: usize) -> Result<Vec<String>, String> {
        let words = self.get(name).unwrap_or("").split(' ').filter(|word| !word.is_empty());
        parse_words(name, words, count)
    }

    fn one<T: FromStr>(&self, name: &str) -> Result<T, String> {
        Ok(self.list(name, 1)?.remove(0))
    }
}

/// Reads exactly `count` values. An empty list may be left out.
fn parse_list<T: FromStr>(name: &str, text: Option<&str>, count: usize) -> Result<Vec<T>, String> {
    parse_words(name, text.unwrap_or("").split_ascii_whitespace(), count)
}

fn parse_words<'a, T: FromStr>(
    name: &str,
    words: impl Iterator<Item = &'a str>,
    count: usize,
) -> Result<Vec<T>, String> {
    let words: Vec<&str> = words.collect();
    if words.len() != count {
        return Err(format!("{name} has {} values, but needs {count}", words.len()));
    }
    let parse = |word: &&str| word.parse().map_err(|_| format!("{name} can't be {word}"));
    words.iter().map(parse).collect()
}

fn parse_header(fields: &Fields, tree_count: usize) -> Result<Vec<Feature>, String> {
    if let Some(name) = fields.0.keys().find(|name| !HEADER_FIELDS.contains(name)) {
        return Err(format!("{name} isn't supported"));
    }
    if !matches!(fields.get("version"), Some("v3" | "v4")) {
        return Err("only versions v3 and v4 are supported".into());
    }
    if fields.one::<u32>("num_class")? != 1 || fields.one::<u32>("num_tree_per_iteration")? != 1 {
        return Err("a model with several outputs isn't supported".into());
    }

    // Only this shows that a last tree was lost. The sizes themselves change with the line endings.
    if fields.get("tree_sizes").is_some() {
        fields.list::<usize>("tree_sizes", tree_count)?;
    }

    let width = fields.one::<u32>("max_feature_idx")? as usize + 1;
    let names = fields.names("feature_names", width)?;
    let constraints = match fields.get("monotone_constraints") {
        Some(_) => fields.list("monotone_constraints", width)?,
        None => vec![Constraint::Free; width],
    };
    let mut infos = fields.get("feature_infos").unwrap_or("").split_ascii_whitespace();
    let features = names.into_iter().zip(constraints).map(|(name, constraint)| {
        let is_categorical = infos.next().is_some_and(|info| info.split(':').all(is_integer));
        Feature { name, constraint, is_categorical }
    });
    Ok(features.collect())
}

fn is_integer(word: &str) -> bool {
    let digits = word.strip_prefix('-').unwrap_or(word);
    !digits.is_empty() && digits.bytes().all(|byte| byte.is_ascii_digit())
}

impl FromStr for Constraint {
    type Err = ();

    fn from_str(word: &str) -> Result<Self, ()> {
        match word {
            "1" => Ok(Constraint::Increasing),
            "-1" => Ok(Constraint::Decreasing),
            "0" => Ok(Constraint::Free),
            _ => Err(()),
        }
    }
}

fn has_categories(features: &[Feature]) -> bool {
    features.iter().any(|feature| feature.is_categorical)
}

/// A cut comes before the other faults, since half of a parameter can look like one of them.
fn check_below_header(layout: &Layout, features: &[Feature]) -> Result<(), String> {
    check_not_cut_short(layout, features)?;
    check_no_stray_constraints(layout.below_header)?;
    check_training_constraints(layout.trailer, features)
}

/// Labels come last, so a file that stops partway may have lost them, and would be served by code.
fn check_not_cut_short(layout: &Layout, features: &[Feature]) -> Result<(), String> {
    let may_have_lost_labels = has_categories(features) && layout.label_lines.is_empty();
    let ends_whole = matches!(layout.trailer.last(), Some(&("end of trees" | "end of parameters")));
    if may_have_lost_labels && !ends_whole {
        return Err("the file is cut short after its trees".into());
    }
    Ok(())
}

/// Unknown lines below the header are skipped, so constraints among them would go unchecked.
fn check_no_stray_constraints(below_header: &[&str]) -> Result<(), String> {
    let mut names = below_header.iter().filter_map(|line| Some(line.split_once('=')?.0));
    if names.any(|name| name.trim() == "monotone_constraints") {
        return Err("monotone_constraints is outside the header".into());
    }
    Ok(())
}

/// The training parameters after the trees repeat the constraints. One that's declared there and
/// not in the header would go unchecked.
fn check_training_constraints(trailer: &[&str], features: &[Feature]) -> Result<(), String> {
    for list in trailer.iter().filter_map(|line| line.strip_prefix("[monotone_constraints:")) {
        let words = list.split([' ', ',', ']']).filter(|word| !word.is_empty());
        for (index, word) in words.enumerate() {
            let declared = features.get(index).map_or(Constraint::Free, |it| it.constraint);
            if word != "0" && word.parse() != Ok(declared) {
                return Err("monotone_constraints differs in the header and the parameters".into());
            }
        }
    }
    Ok(())
}

/// A tree whose sets are still text, since they're only read if the model has categories.
struct Draft<'a> {
    splits: Vec<Split>,
    leaves: Vec<f64>,
    num_cat: Option<&'a str>,
    cat_boundaries: Option<&'a str>,
    cat_threshold: Option<&'a str>,
}

fn parse_trees<'a>(sections: &[&[&'a str]], width: usize) -> Result<Vec<Draft<'a>>, String> {
    let mut drafts = Vec::new();
    for (number, section) in sections.iter().enumerate() {
        if section[0] != format!("Tree={number}") {
            return Err(format!("expected Tree={number}, but found {}", section[0]));
        }
        let draft = parse_tree(&section[1..], width);
        drafts.push(draft.map_err(|why| format!("tree {number}: {why}"))?);
    }
    Ok(drafts)
}

fn parse_tree<'a>(lines: &[&'a str], width: usize) -> Result<Draft<'a>, String> {
    let fields = Fields::new(lines)?;
    if fields.get("is_linear").is_some_and(|flag| flag != "0") {
        return Err("linear leaves aren't supported".into());
    }

    let leaf_count: usize = fields.one("num_leaves")?;
    let split_count = leaf_count.checked_sub(1).ok_or("num_leaves can't be 0")?;
    let leaves: Vec<f64> = fields.list("leaf_value", leaf_count)?;
    if leaves.len() > MAX_LEAVES {
        return Err(format!("it has {leaf_count} leaves, but the most allowed is {MAX_LEAVES}"));
    }
    let features: Vec<usize> = fields.list("split_feature", split_count)?;
    let thresholds: Vec<f64> = fields.list("threshold", split_count)?;
    let decision_types: Vec<u8> = fields.list("decision_type", split_count)?;
    let lefts: Vec<i32> = fields.list("left_child", split_count)?;
    let rights: Vec<i32> = fields.list("right_child", split_count)?;

    // Each node but the root gets exactly one parent, which comes before it, so they form a tree.
    let mut has_parent = vec![false; split_count + leaf_count];
    let mut adopt = |parent: usize, child: i32| {
        let node = match usize::try_from(child) {
            Ok(split) => (parent < split && split < split_count).then_some(split),
            Err(_) => Some(split_count + !child as usize), // Leaf 0 is written as -1, and so on.
        };
        let node = node.filter(|&node| has_parent.get(node) == Some(&false));
        let node = node.ok_or(format!("{child} can't be its child"))?;
        has_parent[node] = true;
        Ok::<usize, String>(node)
    };
    let mut read_split = |at: usize| {
        let (feature, threshold) = (features[at], thresholds[at]);
        if feature >= width {
            return Err(format!("feature {feature} is outside the model's width of {width}"));
        }
        if threshold.is_nan() {
            return Err("its threshold isn't a number".into());
        }
        let test = parse_test(decision_types[at], threshold)?;
        let children = [adopt(at, lefts[at])?, adopt(at, rights[at])?];
        Ok(Split { feature, test, children })
    };

    let mut splits = Vec::new();
    for at in 0..split_count {
        splits.push(read_split(at).map_err(|why| format!("split {at}: {why}"))?);
    }
    if let Some(at) = leaves.iter().position(|value| !value.is_finite()) {
        return Err(format!("leaf {at}: its value isn't finite"));
    }
    Ok(Draft {
        splits,
        leaves,
        num_cat: fields.get("num_cat"),
        cat_boundaries: fields.get("cat_boundaries"),
        cat_threshold: fields.get("cat_threshold"),
    })
}

/// In a decision type, bit 0 marks a categorical split and bit 1 is `default_left`. The next two
/// bits say what counted as missing in training: nothing (0), zero (1) or NaN (2).
fn parse_test(decision_type: u8, threshold: f64) -> Result<Test, String> {
    let zero_is_missing = matches!(decision_type, 4 | 6);
    let at_most =
        |missing_goes_left| Ok(Test::AtMost { threshold, missing_goes_left, zero_is_missing });
    match decision_type {
        4 | 8 => at_most(false),
        6 | 10 => at_most(true),
        0 | 2 => at_most(0.0 <= threshold), // LightGBM scores a missing value as 0 at such a split.
        1 | 3 | 5 | 7 | 9 | 11 => {
            let set = threshold as u32;
            let test = (f64::from(set) == threshold).then_some(Test::InSet(set as usize));
            test.ok_or_else(|| format!("there's no set {threshold}"))
        }
        _ => Err(format!("decision_type can't be {decision_type}")),
    }
}

/// Marks the features that categorical splits use.
fn mark_categorical(features: &mut [Feature], drafts: &[Draft]) {
    for split in drafts.iter().flat_map(|draft| &draft.splits) {
        features[split.feature].is_categorical |= matches!(split.test, Test::InSet(_));
    }
}

/// A lost entry would shift the rest, and give one feature another's labels.
fn check_feature_infos(header: &Fields, width: usize) -> Result<(), String> {
    if header.get("feature_infos").is_some() {
        header.list::<String>("feature_infos", width)?;
    }
    Ok(())
}

fn with_sets(drafts: Vec<Draft>) -> Result<Vec<Tree>, String> {
    let mut trees = Vec::new();
    for (number, draft) in drafts.into_iter().enumerate() {
        let sets = parse_sets(&draft).map_err(|why| format!("tree {number}: {why}"))?;
        trees.push(Tree::new(draft.splits, draft.leaves, sets));
    }
    Ok(trees)
}

/// Reads a tree's sets, and checks that each categorical split refers to one of them.
fn parse_sets(draft: &Draft) -> Result<Vec<Vec<u32>>, String> {
    let count = parse_list::<u32>("num_cat", draft.num_cat.or(Some("0")), 1)?[0] as usize;
    let boundaries: Vec<usize> = match draft.cat_boundaries {
        None | Some("") if count == 0 => vec![0],
        given => parse_list("cat_boundaries", given, count + 1)?,
    };
    if boundaries[0] != 0 || !boundaries.is_sorted() {
        return Err("cat_boundaries has to start at 0, and never fall".into());
    }
    let words: Vec<u32> = parse_list("cat_threshold", draft.cat_threshold, boundaries[count])?;

    for (at, split) in draft.splits.iter().enumerate() {
        match split.test {
            Test::InSet(set) if set >= count => {
                return Err(format!("split {at}: there's no set {set}"));
            }
            _ => {}
        }
    }
    Ok(boundaries.windows(2).map(|ends| words[ends[0]..ends[1]].to_vec()).collect())
}
