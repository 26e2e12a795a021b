# As constants.txt, but T1 has another oil rise, and T2 has a wider range.
T1 56 25 5 0.8 0.8 180 5 0 2
T2 45 35 4.5 0.9 0.8 150 7 0.1 2
