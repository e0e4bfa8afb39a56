tree
version=v4
num_class=1
num_tree_per_iteration=1
label_index=0
max_feature_idx=3
objective=regression
feature_names=region claims group garage
monotone_constraints=0 1 0 0
feature_infos=-1:0:1:2 [0:9] -1:2:0:1 -1:0:1

Tree=0
num_leaves=4
num_cat=2
split_feature=0 1 2
threshold=0 0.5 1
decision_type=9 2 9
left_child=1 -1 -3
right_child=2 -2 -4
leaf_value=100 180 300 200
cat_boundaries=0 1 2
cat_threshold=5 2
is_linear=0
shrinkage=0.1


Tree=1
num_leaves=3
num_cat=2
split_feature=2 2
threshold=0 1
decision_type=9 9
left_child=1 -2
right_child=-1 -3
leaf_value=0.5 7 3
cat_boundaries=0 1 2
cat_threshold=5 4
is_linear=0
shrinkage=0.1


end of trees

feature_importances:
region=1

parameters:
[boosting: gbdt]
[monotone_constraints: 0,1,0,0]
[monotone_constraints_method: basic]

end of parameters

pandas_categorical:[["north", "south", "Z\u00fcrich"], [10, 20, 1], [false, true]]
