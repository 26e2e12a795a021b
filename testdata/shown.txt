# Units for the tests of --show. A and B are as in twins.txt.
A 55 25 4.5 0.8 0.8 180 5 0 1.5
B 55 25 4.5 0.8 0.8 180 5 0 1.5
C,2 45 35 4.5 0.9 0.8 150 7 0 1.5
H 55 25 4.5 0.8 0.8 180 5 0 1.5
O 65 6 5 0.9 0.8 120 5 0 1.5
