# The implicit half of the (3,4,3) scheme of Ascher, Ruuth and Spiteri (1997).
# It's published to ten digits, so use --tolerance 1e-8.
order 3

0.4358665215 | 0.4358665215
0.7179332608 | 0.2820667392  0.4358665215
1            | 1.208496649   -0.644363171  0.4358665215
-------------+-----------------------------------------
             | 1.208496649   -0.644363171  0.4358665215
