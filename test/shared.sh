#!/bin/sh
# Runs many profiles that share one list of 10,000 items through the built program, $PROGRAM. Each
# command takes under a second, and would take minutes if it went through the list for each profile.
set -eu

quickly() { timeout 20 "$PROGRAM" "$@"; }

# Prints this many lines, each with its number in place of the &.
lines() { seq "$1" | sed "s/.*/$2/"; }

# The braces of a list, with numbers in no order in place of the item's &.
list() {
  awk 'BEGIN { for (n = 0; n < 10000; n++) print 100000 + n * 7919 % 900000 }' |
    sed "s/.*/$1,/; 1s/^/{ /; \$s/,\$/ }/"
}

# The field's type is written in place, so each reference crosses to another type.
cat > types <<END
Plmn ::= NumericString (SIZE (5..6)) (FROM ("0".."9"))
Profile ::= SEQUENCE { imsi NumericString, barred SEQUENCE OF Plmn }
usual SEQUENCE OF Plmn ::= $(list '"&"')
END
lines 100000 'p& Profile ::= { imsi "&", barred usual }' > profiles
quickly check -t types profiles
