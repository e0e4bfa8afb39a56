tree
version=v4
num_class=1
num_tree_per_iteration=1
label_index=0
max_feature_idx=1
objective=regression
feature_names=income region
monotone_constraints=1 0
feature_infos=[0:250000] -1:0:1:2:31:32:33:64

Tree=0
num_leaves=4
num_cat=1
split_feature=1 0 0
threshold=0 40000 40000
decision_type=11 10 8
left_child=1 -1 -3
right_child=2 -2 -4
leaf_value=500 600 300 450
cat_boundaries=0 2
cat_threshold=2147483650 2
is_linear=0
shrinkage=0.1


Tree=1
num_leaves=3
num_cat=2
split_feature=1 1
threshold=0 1
decision_type=1 1
left_child=-1 -2
right_child=1 -3
leaf_value=2.5 -1 0.25
cat_boundaries=0 2 5
cat_threshold=1 2 0 0 1
is_linear=0
shrinkage=0.1


end of trees

feature_importances:
income=1

parameters:
[boosting: gbdt]
[monotone_constraints: 1,0]
[monotone_constraints_method: basic]

end of parameters

pandas_categorical:null
