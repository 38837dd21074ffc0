#!/bin/sh
# Runs large and deep inputs through the built program, $PROGRAM.
set -eu

types="$(dirname "$0")/../examples/types.asn"

# 100,000 profiles make the round trip.
awk 'BEGIN {
  for (n = 0; n < 100000; n++)
    printf "s%d Profile ::= { imsi \"%015d\", services { sms, voice }, apns { ims } }\n", n, n
  print "ims Apn ::= { name \"ims\", qci 5 }"
}' > many
"$PROGRAM" normalize -t "$types" many > spelled
"$PROGRAM" normalize -t "$types" --defaults omit many > omitted
"$PROGRAM" normalize -t "$types" omitted | cmp - spelled
test "$(grep -c 'imsi "0000000000' omitted)" = 100000
test "$(grep -c services omitted)" = 0

# Their diff reads back as the same profiles.
"$PROGRAM" diff --base s0 -t "$types" many > changes
"$PROGRAM" normalize -t "$types" changes | cmp - spelled
test "$(grep -c ' ::= s0 WITH {$' changes)" = 99999

# An error in each of them is located, even when they're all on one line.
sed 's/imsi "/imsi "0/' many | tr '\n' ' ' > wrong
code=0
"$PROGRAM" check -t "$types" wrong 2> errors || code=$?
test "$code" = 1
test "$(grep -c '^wrong:1:.*found 16 characters$' errors)" = 100000

# 20,000 variants share a list of 100,000 items, and one more changes every item.
awk 'BEGIN {
  print "P ::= SET { id INTEGER, log SEQUENCE OF SET { n INTEGER DEFAULT 0 } }"
  printf "base P ::= { id 0, log { {}"
  for (n = 1; n < 100000; n++) printf ", {}"
  print "} }"
}' > base
awk 'BEGIN {
  for (n = 1; n <= 20000; n++) printf "v%d P ::= base WITH {\n  id %d\n}\n\n", n, n
  print "all P ::= base WITH {"
  for (n = 0; n < 99999; n++) printf "  log[%d].n 1,\n", n
  print "  log[99999] ABSENT\n}"
}' > variants
"$PROGRAM" diff --base base -t base variants | cmp - variants

nested() {
  awk -v depth="$1" 'BEGIN {
    printf "Tree ::= SEQUENCE OF Tree tree Tree ::= "
    for (n = 0; n < depth; n++) printf "{"
    for (n = 0; n < depth; n++) printf "}"
  }'
}

# The deepest value fits the stack, and a deeper one is an error.
nested 500 | "$PROGRAM" normalize --defaults omit - > out
test "$(grep -c '{' out)" = 500
for depth in 501 1000000; do
  code=0
  nested "$depth" | "$PROGRAM" check - 2> errors || code=$?
  test "$code" = 1
  grep -q 'nested more than 500 levels deep' errors
done

# The longest path fits the stack, and so do changes inside changes to the same depth.
nested 500 > tree
awk 'BEGIN {
  printf "wide Tree ::= tree WITH { "
  for (n = 0; n < 498; n++) printf "[0]"
  printf "[1] {} }\nleaf Tree ::= {}\nsame Tree ::= "
  for (n = 0; n < 499; n++) printf "leaf WITH { [0] "
  printf "{}"
  for (n = 0; n < 499; n++) printf "}"
}' > deep
"$PROGRAM" diff --base tree -t tree deep > out
grep -qx 'same Tree ::= tree WITH {}' out
grep -qx '  \(\[0\]\)\{498\}\[1\] {}' out

# A set of 200,000 items comes out as `sort` has it, and so does the deepest set of sets.
awk 'BEGIN { for (n = 0; n < 200000; n++) printf "\"%d\"\n", n * 7919 % 150001 }' > items
{ echo 'big SET OF NumericString ::= {'; sed '$!s/$/,/' items; echo '}'; } > set
"$PROGRAM" normalize set | sed '1d; $d; s/[ ,]//g' > out
LC_ALL=C sort items | cmp - out

awk 'BEGIN {
  printf "Sets ::= SET OF Sets sets Sets ::= "
  for (n = 0; n < 499; n++) printf "{ {}, "
  printf "{}"
  for (n = 0; n < 499; n++) printf "}"
}' > sets
"$PROGRAM" normalize --defaults omit sets > out
test "$(sed -n '2,499p' out | grep -c '{$')" = 498

# diff doesn't sort that set of sets again at each level where it differs from the base.
sed 's/.*sets Sets/other Sets/; s/{ {}, {}}/{}/; s/{ {}, /{ {{}}, /g' sets > other
timeout 10 "$PROGRAM" diff --base sets -t sets other > out
"$PROGRAM" normalize -t sets other | cmp - out

# 20,000 variants leave a large set as it is or remove it, so diff needn't sort it for each.
{ echo 'P ::= SET { id INTEGER, s SET OF IA5String OPTIONAL } base P ::= { id 0, s big }'; cat set; } > base
awk 'BEGIN {
  for (n = 1; n < 20000; n++)
    printf "v%d P ::= base WITH {\n  %s\n}\n\n", n, n % 2 ? "id " n : "s ABSENT"
  print "same P ::= base WITH {}"
}' > variants
"$PROGRAM" diff --base base -t base variants | cmp - variants
