# Units for the tests of --fill-gaps. B takes reverse flow.
A 55 25 4.5 0.8 0.8 180 5 0 1.5
B 55 25 4.5 0.8 0.8 180 5 -1.5 1.5
C 55 25 4.5 0.8 0.8 180 5 0 1.5
D 55 25 4.5 0.8 0.8 180 5 0 1.5
E 55 25 4.5 0.8 0.8 180 5 0 1.5
