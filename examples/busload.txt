# A bus brings 150 people to one of twelve shelters. Leave out the lend step to compare.
shelter arena 200 of 200
shelter hall1 5 of 9
shelter hall2 5 of 9
shelter hall3 5 of 9
shelter hall4 5 of 9
shelter hall5 5 of 9
shelter hall6 5 of 9
shelter hall7 5 of 9
shelter hall8 5 of 9
shelter hall9 5 of 9
shelter hall10 5 of 9
shelter hall11 5 of 9
reader county 24

lend county on
arrive arena 150
settle
