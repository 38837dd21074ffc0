#!/bin/sh
# Runs many profiles that share one list of 10,000 items through the built program, $PROGRAM. Each
# command takes under a second, and would take minutes if it went through the list for each profile.
set -eu

quickly() { timeout 20 "$PROGRAM" "$@"; }

# Prints this many lines, each with its number in place of the &.
lines() { seq "$1" | sed "s/.*/$2/"; }

# The braces of a list, with numbers in no order in place of the item's &.
list() {
  awk 'BEGIN { for (n = 0; n < 10000; n++) print 100000 + n * 7919 % 900000 }' |
    sed "s/.*/$1,/; 1s/^/{ /; \$s/,\$/ }/"
}

# The field's type is written in place, so each reference crosses to another type.
cat > types <<END
Plmn ::= NumericString (SIZE (5..6)) (FROM ("0".."9"))
Profile ::= SEQUENCE { imsi NumericString, barred SEQUENCE OF Plmn }
usual SEQUENCE OF Plmn ::= $(list '"&"')
END
lines 100000 'p& Profile ::= { imsi "&", barred usual }' > profiles
quickly check -t types profiles

# The profiles leave a set to its DEFAULT, and the base names it.
cat > types <<END
Nets ::= SET OF NumericString
Profile ::= SEQUENCE { imsi NumericString, barred Nets DEFAULT usual }
base Profile ::= { imsi "0", barred usual }
usual Nets ::= $(list '"&"')
END
lines 50000 'p& Profile ::= { imsi "&" }' > profiles
lines 50000 'p& Profile ::= base WITH {\n  imsi "&"\n}\n' | sed '$d' > expected
quickly diff --base base -t types profiles > out
cmp expected out

# The profiles name it themselves.
lines 50000 'p& Profile ::= { imsi "&", barred usual }' > profiles
lines 50000 'p& Profile ::= {\n  imsi "&"\n}\n' | sed '$d' > expected
quickly normalize --defaults omit -t types profiles > out
cmp expected out

# The profiles are variants of a template, and the base is a normalized copy of it.
lines 50000 'p& Profile ::= template WITH { imsi & }' > profiles
lines 50000 'p& Profile ::= base WITH {\n  imsi &\n}\n' | sed '$d' > expected
for kind in SEQUENCE SET; do
  cat > types <<END
File ::= SEQUENCE { id INTEGER, size INTEGER DEFAULT 1 }
Profile ::= SEQUENCE { imsi INTEGER, files $kind OF File }
template Profile ::= { imsi 0, files $(list '{ id & }') }
END
  for style in spell omit; do
    quickly normalize --defaults "$style" types | sed 's/^template/base/' > base
    quickly diff --base base -t types -t base profiles > out
    cmp expected out
  done
done
