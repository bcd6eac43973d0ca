# The floor 10 lies under the topsoil, and seals the fills of four postholes.
1 above 10
10 above 11
10 above 12
10 above 13
14 below 10
1 above 14
14 same as 114
