// Categories have no order, so a categorical feature can't have a constraint or a numeric split.
import ./forest { Forest, Node, Tree }

pub table Problem | words: Str {
  constraint      | "a constraint"
  numeric_split   | "a numeric split"
}

pub data Misuse { feature: Size, problem: Problem }

spec fn compares(nodes: [Node], feature: Int) -> Bool {
  any node in nodes {
    node is :split(split) and split.feature == feature and split.test is :at_most(_, _, _)
  }
}

spec fn has_numeric_split(trees: [Tree], feature: Int) -> Bool {
  any tree in trees { compares(tree.nodes, feature) }
}

spec fn is_misused(model: Forest, feature: Int) -> Bool {
  0 <= feature < model.features.size
    and model.features[feature].is_categorical
    and (model.features[feature].constraint != :free or has_numeric_split(model.trees, feature))
}

// Whether this names the lowest feature that's misused, and its constraint if it has one.
pub spec fn Misuse.is_first_in(self, model: Forest) -> Bool {
  is_misused(model, @feature)
    and (@problem == :constraint) == (model.features[@feature].constraint != :free)
    and every lower in 0..@feature { not is_misused(model, lower) }
}

pub fn find_in(model: Forest) -> Misuse? {
  require model.is_well_formed()

  claim (result is none) == model.keeps_categories_unordered()
  claim if result is some(found) { found.is_first_in(model) }

  is_compared = compared_features(model)
  for feature, declared in model.features {
    if not declared.is_categorical { continue }
    if declared.constraint != :free { return Misuse { feature, problem: :constraint } }
    if is_compared[feature] { return Misuse { feature, problem: :numeric_split } }
  }

  none
}

// Returns whether each feature has a numeric split.
fn compared_features(model: Forest) -> List<Bool> {
  proved require model.is_well_formed()

  claim result.size == model.features.size
  claim every feature, is_compared in result {
    is_compared == has_numeric_split(model.trees, feature)
  }

  var is_compared = List.filled(model.features.size, false)
  for number, tree in model.trees {
    for at, node in tree.nodes {
      invariant every feature, found in is_compared {
        found
          == (has_numeric_split(model.trees[..number], feature)
            or compares(tree.nodes[..at], feature))
      }

      if node is :split(split) and split.test is :at_most(_, _, _) {
        is_compared[split.feature] = true
      }
    }
  }

  is_compared
}

pub fn Misuse.explain(self, model: Forest) -> Text {
  "{model.title_of(@feature)} is categorical, but has {@problem.words}"
}
