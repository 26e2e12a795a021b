# A file that has no T1.
T2 45 35 4.5 0.9 0.8 150 7 0.1 1.5
