tree
version=v4
num_class=1
num_tree_per_iteration=1
label_index=0
max_feature_idx=2
objective=regression
feature_names=income debt age
monotone_constraints=1 -1 0
feature_infos=[0:250000] [0:90000] [18:90]

Tree=0
num_leaves=3
num_cat=0
split_feature=0 1
threshold=40000 15000
decision_type=10 8
left_child=-1 -2
right_child=1 -3
leaf_value=580 720 640
is_linear=0
shrinkage=1


Tree=1
num_leaves=3
num_cat=0
split_feature=2 0
threshold=25.5 90000
decision_type=2 10
left_child=-1 -2
right_child=1 -3
leaf_value=-12.5 4 3.5
is_linear=0
shrinkage=0.1


end of trees

parameters:
[boosting: gbdt]
[monotone_constraints: 1,-1,0]
end of parameters
