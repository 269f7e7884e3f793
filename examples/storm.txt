# A storm cuts off one shelter, and then another crashes while its share is being moved.
shelter north 30 of 40
shelter south 20 of 30
reader county 8
reader state 20

arrive south 2
tick 3

# North uses up its share of the county's tolerance, and the rest wait.
cut north
arrive north 16
leave north 1
show

# South hears the recall, but crashes before it has saved it. So north gains nothing yet.
shift county 3 from south to north
tick
crash south
mend north
tick 3

restart south
settle
