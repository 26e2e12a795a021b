# The constants of the old reports with minus zeros.
A 55 25 4.5 0.8 0.8 180 5 0 1.5
Z 55 25 -0.0 0.8 0.8 180 5 0 1.5
