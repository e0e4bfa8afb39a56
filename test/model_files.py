"""Writes the scripts' models in LightGBM's text format.

A tree is a leaf's value, or (feature, threshold, whether missing goes left, left, right). A
categorical split has a Codes in place of its threshold, and one that takes zero as missing has a
Sparse.
"""
import json, pathlib


class Sparse(float):
    """The threshold of a split that takes zero as missing."""


class Codes(frozenset):
    """The codes that a categorical split sends left."""

    def words(self):
        """The set's 32-bit words, as text. A set with a large code is mostly empty ones."""
        bits = {}
        for code in self:
            bits[code // 32] = bits.get(code // 32, 0) | 1 << code % 32
        words = ["0"] * (max(bits) + 1)
        for at, word in bits.items():
            words[at] = str(word)
        return words


def chain(depth, link, last):
    """Splits that each go right to the next, and in the end to the tree `last`.

    link(n) is split n without its right child.
    """
    tree = last
    for n in reversed(range(depth)):
        tree = (*link(n), tree)
    return tree


def write_model(path, width, trees, signs=None, labels=None):
    """The features are named f0, f1 and so on, and `signs` are their constraints."""
    lines = ["tree", "version=v4", "num_class=1", "num_tree_per_iteration=1", f"max_feature_idx={width - 1}"]
    lines.append(field_line("feature_names", (f"f{n}" for n in range(width))))
    if signs:
        lines.append(field_line("monotone_constraints", signs))
    written = {}  # A tree that's repeated is only turned into text once, which is much quicker.
    for number, tree in enumerate(trees):
        if id(tree) not in written:
            written[id(tree)] = tree_lines(tree)
        lines += [f"Tree={number}", *written[id(tree)]]
    lines += ["end of trees", f"pandas_categorical:{json.dumps(labels)}"]
    pathlib.Path(path).write_text("\n".join(lines))


def tree_lines(tree):
    splits, leaves, pending = [], [], [(tree, [0], 0)]
    boundaries, words = [0], []
    while pending:
        node, parent, slot = pending.pop()
        if isinstance(node, tuple):
            feature, threshold, missing_goes_left, left, right = node
            decision_type = (4 if isinstance(threshold, Sparse) else 8) + 2 * missing_goes_left
            if isinstance(threshold, Codes):
                words += threshold.words()
                threshold, decision_type = len(boundaries) - 1, 9
                boundaries.append(len(words))
            parent[slot] = len(splits)
            splits.append([feature, threshold, decision_type, None, None])
            pending += [(right, splits[-1], 4), (left, splits[-1], 3)]
        else:
            parent[slot] = ~len(leaves)
            leaves.append(node)
    names = ["split_feature", "threshold", "decision_type", "left_child", "right_child"]
    fields = [*zip(names, zip(*splits)), ("leaf_value", leaves), ("num_leaves", [len(leaves)])]
    if words:
        fields += [("num_cat", [len(boundaries) - 1]), ("cat_boundaries", boundaries), ("cat_threshold", words)]
    return [field_line(*field) for field in fields]


def field_line(name, values):
    return f"{name}={' '.join(map(str, values))}"
