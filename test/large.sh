#!/bin/sh
# Runs large and deep inputs through the built program, $PROGRAM.
set -eu

types="$(dirname "$0")/../examples/types.asn"

# 100,000 profiles make the round trip.
awk 'BEGIN {
  for (n = 0; n < 100000; n++)
    printf "s%d Profile ::= { imsi \"%015d\", services { sms, voice }, apns { ims } }\n", n, n
  print "ims Apn ::= { name \"ims\", qci 5 }"
}' > many
"$PROGRAM" normalize -t "$types" many > spelled
"$PROGRAM" normalize -t "$types" --defaults omit many > omitted
"$PROGRAM" normalize -t "$types" omitted | cmp - spelled
test "$(grep -c 'imsi "0000000000' omitted)" = 100000
test "$(grep -c services omitted)" = 0

# An error in each is located, even when they're all on one line.
sed 's/imsi "/imsi "0/' many | tr '\n' ' ' > wrong
code=0
"$PROGRAM" check -t "$types" wrong 2> errors || code=$?
test "$code" = 1
test "$(grep -c '^wrong:1:.*found 16 characters$' errors)" = 100000

nested() {
  awk -v depth="$1" 'BEGIN {
    printf "Tree ::= SEQUENCE OF Tree tree Tree ::= "
    for (n = 0; n < depth; n++) printf "{"
    for (n = 0; n < depth; n++) printf "}"
  }'
}

# The deepest value fits the stack, and a deeper one is an error.
nested 500 | "$PROGRAM" normalize --defaults omit - > out
test "$(grep -c '{' out)" = 500
for depth in 501 1000000; do
  code=0
  nested "$depth" | "$PROGRAM" check - 2> errors || code=$?
  test "$code" = 1
  grep -q 'nested more than 500 levels deep' errors
done
