#!/bin/sh
# Gives the built program, $PROGRAM, constants files with all kinds of contents. It runs in an empty
# folder. constants_paths.py tries each kind of file and path.
set -eu

printf 'time,load,ambient\n2026-07-14T00:00:00Z,1,30\n2026-07-14T00:15:00Z,1,30\n' > T1.csv

# Checks the exit code and standard error for a file, which is given as a format for printf.
check() {
  printf "$1" > constants
  code=0
  "$PROGRAM" --constants constants --report report T1.csv > out 2> err || code=$?
  if [ "$code" != "$2" ] || [ "$(cat err)" != "$3" ]; then
    echo "$1: expected $2 and '$3', but got $code and '$(cat err)'"
    exit 1
  fi
}

accepted() { check "$1" 0 ''; grep -q '^T1 .* 0.500 .* 85.0  *110.0$' out; }
refused() { check "$1" 2 "thermal: constants: $2"; }

accepted 'T1 55 25 5 0.8 0.8 180 5 0 2'
accepted '\357\273\277T1\t55 25 5 0.8 0.8 180 5 1 1\r\n\r\n# caf\351\r\n'
accepted "#%9000s\nT1 55 25 5 0.8 0.8 180 5 0 2# after a long line\n"

# The report now has T1's total, and the smallest change to any one constant stops it from resuming.
for constants in \
  '55.00000000000001 25 5 0.8 0.8 180 5' \
  '55 25.000000000000004 5 0.8 0.8 180 5' \
  '55 25 5.000000000000001 0.8 0.8 180 5' \
  '55 25 5 0.8000000000000002 0.8 180 5' \
  '55 25 5 0.8 0.8000000000000002 180 5' \
  '55 25 5 0.8 0.8 180.00000000000003 5' \
  '55 25 5 0.8 0.8 180 5.000000000000001' \
  '25 55 5 0.8 0.8 180 5'
do
  check "T1 $constants 0 2" 1 "thermal: T1.csv: can't resume: the report's total is from other constants"
done
accepted 'T1 55.0 2.5e1 5 0.80 .8 180 5 0 2'

# Minus zero is the same constant as zero.
rm -r report
for zero in -0.0 0 -0; do
  check "T1 $zero $zero $zero 0.8 0.8 180 5 0 2" 0 ''
done

refused '' 'it declares no units'
refused '# nothing\n' 'it declares no units'
refused 'T1 55 25 5 0.8 0.8 180 5 0 2\0005\n' "it has a zero byte, so it isn't text"
refused '\nT1 55 25 5 0.8 0.8 180 5 0\n' 'line 2: expected a name and 9 numbers'
refused 'T1 55 25 5 0.8 0.8 180 5 0 2 3\n' 'line 1: expected a name and 9 numbers'
for value in nan inf 1e999 55,5 x; do
  refused "T1 $value 25 5 0.8 0.8 180 5 0 2\n" "line 1: a value isn't a finite number"
done
refused 'T1 -1 25 5 0.8 0.8 180 5 0 2\n' 'line 1: a rise is negative'
refused 'T1 55 -1 5 0.8 0.8 180 5 0 2\n' 'line 1: a rise is negative'
refused 'T1 55 25 -1 0.8 0.8 180 5 0 2\n' 'line 1: the loss ratio is negative'
refused 'T1 55 25 5 0 0.8 180 5 0 2\n' "line 1: an exponent isn't above 0"
refused 'T1 55 25 5 0.8 0 180 5 0 2\n' "line 1: an exponent isn't above 0"
refused 'T1 55 25 5 0.8 0.8 0 5 0 2\n' "line 1: a time constant isn't above 0"
refused 'T1 55 25 5 0.8 0.8 180 0 0 2\n' "line 1: a time constant isn't above 0"
refused 'T1 55 25 5 0.8 0.8 180 5 2 0\n' 'line 1: the lowest load is above the highest'
