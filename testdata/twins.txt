# The constants of report-with-999.json.
A 55 25 4.5 0.8 0.8 180 5 0 1.5
B 55 25 4.5 0.8 0.8 180 5 0 1.5
