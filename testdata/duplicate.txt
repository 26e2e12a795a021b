T1 55 25 5 0.8 0.8 180 5 0 2
T2 55 25 5 0.8 0.8 180 5 0 2
T1 45 25 5 0.8 0.8 180 5 0 2
