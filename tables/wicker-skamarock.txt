# The "RK3" of Wicker and Skamarock (2002), which many weather models use.
# It has order 3 only for linear equations, so this claim fails.
order 3

0   |
1/3 | 1/3
1/2 | 0    1/2
----+-------------
    | 0    0    1
