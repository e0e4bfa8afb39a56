// What came of loading a model, and how the commands word it.
import printf
import ./forest { Constraint, Feature }
import ./models { Model }

// A model, or the reason that it can't be served.
pub type Verdict = accepted(Model) | refused(Text) | library_failed

// A model's file supplies some of the words, so they're made safe for a terminal.
pub fn Verdict.describe(self, name: Str) -> Text {
  outcome = match self {
    :accepted(model) => "accepted: {summary_of(model)}"
    :refused(reason) => "refused: {reason}"
    :library_failed => "not loaded: the tree library failed"
  }

  printf.replace_control_chars("{name}: {outcome}")
}

// Says which constraints were checked, so that it's plain if a file declares none.
fn summary_of(model: Model) -> Text {
  features = model.forest.features
  model.forest.trees.size.with_noun("tree", "trees")
    + "; {list_declared(features, :increasing)}; {list_declared(features, :decreasing)}"
    + list_categorical(model)
}

fn list_declared(features: [Feature], constraint: Constraint) -> Text {
  declared = features.filter(feature => feature.constraint == constraint)
  if declared.is_empty() { return "nothing {constraint.name}" }
  "{constraint.name}: {names_of(declared)}"
}

fn list_categorical(model: Model) -> Text {
  column = model.columns.first_where(column => column is not :by_value) else return ""
  categorical = model.forest.features.filter(feature => feature.is_categorical)
  "; categorical by {column.noun()}: {names_of(categorical)}"
}

fn names_of(features: [Feature]) -> Text { features.map(feature => feature.name).join(", ") }
