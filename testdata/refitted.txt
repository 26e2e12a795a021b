# As constants.txt, but T1 and B have another oil rise, and T2 and A have a wider range.
T1 56 25 5 0.8 0.8 180 5 0 2
T2 45 35 4.5 0.9 0.8 150 7 0.1 2
A 55 25 4.5 0.8 0.8 180 5 0 2
B 56 25 4.5 0.8 0.8 180 5 0 1.5
