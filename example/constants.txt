#        rise at rated load  loss   exponents     time constants  declared load
# unit   oil   winding       ratio  oil  winding  oil  winding    lowest  highest
HARBOR   55    25            5      0.8  0.8      180  5          0       2
MILL     45    35            4.5    0.9  0.8      150  7          0       1.5
