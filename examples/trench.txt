# The floor 10 seals the fills of four postholes.
1 above 10
10 above 11
10 above 12
10 above 13

# The fourth fill was also seen in the section, under the topsoil and two later spreads.
14 below 1
14 below 2
14 below 3
1 above 2
2 above 3
3 above 10
10 above 14

# It lies on the old ground surface, which was numbered again in the next trench.
14 above 20
20 same as 120
