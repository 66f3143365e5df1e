name,count
door panel,2
cleat,3
corner block,2
