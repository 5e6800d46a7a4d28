# The implicit half of the (4,4,3) scheme of Ascher, Ruuth and Spiteri (1997).
order 3

1/2 | 1/2
2/3 | 1/6   1/2
1/2 | -1/2  1/2   1/2
1   | 3/2   -3/2  1/2  1/2
----+---------------------
    | 3/2   -3/2  1/2  1/2
