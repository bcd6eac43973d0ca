# The finds from trench.txt.
find SF1 in 10 made 330 to 335
find SF2 in 10 made 55 BC
find SF3 in 10
10 not after 410
find SF4 in 120 made 240 to 450
