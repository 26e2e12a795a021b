# unit  oil rise  winding rise  loss ratio  n    m    oil min  winding min  lowest  highest
T2      45        35            4.5         0.9  0.8  150      7            0.1     1.5
T1      55        25            5           0.8  0.8  180      5            0       2

WIDE    55        25            5           0.8  0.8  180      5            -2      3  # T1's constants
HUGE    55        25            5           0.8  0.8  180      5            0       100
