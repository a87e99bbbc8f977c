#!/bin/sh
# Runs the largest floor, and the largest connection for the longest time, with the built program.
set -eu

python3 > plan <<'END'
print("gate G at A closes 2:00\nwave W at a from 0:00 to 0:00 G=1000\nfloor")
print("a" + "." * 3999 + "\n" + ("." * 4000 + "\n") * 3998 + "." * 3999 + "A")
END
"$PROGRAM" plan > report
grep -q '^From 00:00 to 02:00, 0 of 1000 passengers miss' report

# On that floor, the gate can do without the far door, but not the near one.
python3 > plan <<'END'
print("gate G at A closes 0:01\nwave W at a from 0:00 to 0:00 G=10")
print("door near at 1 open\ndoor far at 2 open\nfloor")
print("A1.a" + "." * 3996 + "\n##" + "." * 3998 + "\n" + ("." * 4000 + "\n") * 3997 + "2" * 4000)
END
"$PROGRAM" plan > report 2> warnings
grep -q '^near  *cut off$' report
grep -q '^far  *0  *0  *0$' report
grep -q "with door near shut, gate G can't be reached" warnings

# The gap passes one person in each of the 479,920 ticks but the first three.
cat > plan <<'END'
gate G at A closes 99:59
wave W at a from 0:00 to 0:00 G=1000000
floor
a...#
a...A
END
"$PROGRAM" plan > report
grep -q ' 479917.000 are at a gate' report

# Two such waves share an entrance, whose queue grows for the whole run. It passes half of each.
cat > plan <<'END'
gate G at A closes 99:59
wave V at a from 0:00 to 99:59 G=1000000
wave W at a from 0:00 to 99:59 G=1000000
floor
aA
END
"$PROGRAM" plan > report
test "$(grep -c ' 1000000  760040.0$' report)" = 2

# With detours, the waits of this jam would add up to more than a distance can hold.
python3 > plan <<'END'
print("gate G at A closes 0:01\nwave W at a from 0:00 to 0:00 G=1000000\nfloor")
print("a" * 150000 + ".A")
END
"$PROGRAM" plan --detours > report
grep -q '^From 00:00 to 00:01, 999921.0 of 1000000 passengers miss' report
grep -q '^Without detours, 999921.0 would' report
