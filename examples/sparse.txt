tree
version=v4
num_class=1
num_tree_per_iteration=1
label_index=0
max_feature_idx=2
objective=regression
feature_names=income balance inquiries
monotone_constraints=1 0 0
feature_infos=[0:250000] [-5000:90000] [0:12]

Tree=0
num_leaves=2
num_cat=0
split_feature=0
threshold=30000
decision_type=10
left_child=-1
right_child=-2
leaf_value=500 600
is_linear=0
shrinkage=0.1

Tree=1
num_leaves=2
num_cat=0
split_feature=1
threshold=-100
decision_type=6
left_child=-1
right_child=-2
leaf_value=10 20
is_linear=0
shrinkage=0.1

Tree=2
num_leaves=2
num_cat=0
split_feature=2
threshold=2.5
decision_type=4
left_child=-1
right_child=-2
leaf_value=1 2
is_linear=0
shrinkage=0.1

end of trees

feature_importances:
income=1

parameters:
[boosting: gbdt]
[monotone_constraints: 1,0,0]
[zero_as_missing: 1]

end of parameters

pandas_categorical:null
