// What's proved of the score that a model's checked trees give a row. `Model.score` claims that
// it's the score that's served.
part of models

// A row scores no less once one of its features has moved in the declared direction.
pub proof fn a_better_row_scores_no_less(model: Model, row: [F64?], feature: Size, to: F64) {
  require can_score_row(row, model.forest.features.size), feature < row.size, to.is_finite()
  require row[feature] is some(from) and match model.forest.features[feature].constraint {
    :increasing => to >= from
    :decreasing => to <= from
    :free => false
  }

  claim model.score_of(row) <= model.score_of(row.with_item_at(feature, to))

  moved = row.with_item_at(feature, to)
  prove forest.is_better_row(model.forest.features, cells_of(row), cells_of(moved), feature)
}

// At each split on a feature that a row lacks, the row goes on in the default direction. At a
// categorical split, that's to the right.
pub proof fn missing_goes_the_default_way(model: Model, number: Size, at: Size, row: [F64?]) {
  require can_score_row(row, model.forest.features.size)
  require number < model.forest.trees.size and at < model.forest.trees[number].nodes.size

  claim {
    tree = model.forest.trees[number]
    if tree.nodes[at] is :split(split) and row[split.feature] is none {
      next = if split.test is :at_most(_, true, _) { split.left } else { split.right }
      identical(value_from(tree, at, cells_of(row)), value_from(tree, next, cells_of(row)))
    }
  }
}

// Zero goes the default way too, at just the splits that take it as missing, and any other number
// goes by the threshold. The range is spelled out, so that this doesn't rest on `forest.is_zero`.
pub proof fn only_zero_goes_as_missing(model: Model, number: Size, at: Size, row: [F64?]) {
  require can_score_row(row, model.forest.features.size)
  require number < model.forest.trees.size and at < model.forest.trees[number].nodes.size

  claim {
    tree = model.forest.trees[number]
    if tree.nodes[at] is :split(split)
        and split.test is :at_most(threshold, missing_goes_left, zero_is_missing)
        and row[split.feature] is some(value) {
      is_zero = -1.0000000180025095e-35 <= value <= 1.0000000180025095e-35
      goes_left = if zero_is_missing and is_zero { missing_goes_left } else { value <= threshold }
      next = if goes_left { split.left } else { split.right }
      identical(value_from(tree, at, cells_of(row)), value_from(tree, next, cells_of(row)))
    }
  }
}
