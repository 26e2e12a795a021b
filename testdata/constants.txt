# unit  oil rise  winding rise  loss ratio  n    m    oil min  winding min  lowest  highest
T2      45        35            4.5         0.9  0.8  150      7            0.1     1.5
T1      55        25            5           0.8  0.8  180      5            0       2

WIDE    55        25            5           0.8  0.8  180      5            -2      3  # T1's constants
HUGE    55        25            5           0.8  0.8  180      5            0       100

# These are alike, but R takes reverse flow. The old reports have the constants of A and B.
A       55        25            4.5         0.8  0.8  180      5            0       1.5
B       55        25            4.5         0.8  0.8  180      5            0       1.5
C       55        25            4.5         0.8  0.8  180      5            0       1.5
D       55        25            4.5         0.8  0.8  180      5            0       1.5
E       55        25            4.5         0.8  0.8  180      5            0       1.5
H       55        25            4.5         0.8  0.8  180      5            0       1.5
R       55        25            4.5         0.8  0.8  180      5            -1.5    1.5

C,2     45        35            4.5         0.9  0.8  150      7            0       1.5
O       65        6             5           0.9  0.8  120      5            0       1.5  # hot oil
Z       55        25            0           0.8  0.8  180      5            0       1.5  # -0.0 in minus-zero.txt
