# Reviews

Bugs 1 to 6 below have been mended, and gaps 1, 3 and 6 are settled. The other gaps stay as they're
documented.

## 2027-01-07, at 7fa88df

**Tried.** About 20,000 random schemas with sets, DEFAULTs, choices, named bits and changes, against
a separate model: both normal forms, reading them back, and `diff` read back with its base printed or
normalized in another run. Each was also damaged or cut short. None gave a wrong answer or a panic.
By hand: DEFAULTs made from printed values, odd numbers and strings, notation inside strings, the
nesting limit, 100,000 syntax errors, a chain of 100,000 variants, large sets, a file given twice or
through a link, and a full disk.

### Bug 1: `diff`'s output reads back as other profiles, though the base is in normal form

    t.asn      Profile ::= SEQUENCE { barred SET OF INTEGER }
               Account ::= SEQUENCE { profile Profile DEFAULT guest }
    base.asn   alice Profile ::= { barred { 3, 1, 2 } }
    p.asn      guest Profile ::= alice WITH { barred[0] ABSENT }
               bob Profile ::= { barred { 1, 2, 4 } }

    subcheck diff --base alice -t t.asn -t base.asn p.asn > changes.asn
    subcheck normalize -t t.asn -t p.asn base.asn > normal.asn
    subcheck normalize -t t.asn -t normal.asn changes.asn

- **Right:** `guest` bars 1, 2 and `bob` bars 1, 2, 4, by rule 9 of NOTES.md.
- **Got:** `guest` bars 1, 3 and `bob` bars 1, 3, 4. All three commands exit with 0 and say nothing.
  `changes.asn` has `barred[2] 4` for `bob`, while `normal.asn` has `alice` as 3, 1, 2.
- `normalize --value alice` prints her that way too. It needs a DEFAULT that names a profile which
  changes the base's set by position, but then it spoils unrelated profiles such as `bob`.

### Bug 2: `diff` takes minutes on profiles that all have the same large set

    awk 'BEGIN {
      print "Nets ::= SET OF NumericString"
      print "Profile ::= SEQUENCE { imsi NumericString, barred Nets DEFAULT usual }"
      print "base Profile ::= { imsi \"0\", barred usual }"
      printf "usual Nets ::= { \"000000\""
      for (n = 1; n < 10000; n++) printf ", \"%06d\"", n * 7919 % 1000000
      print " }"
    }' > t.asn
    awk 'BEGIN { for (n = 0; n < 50000; n++) printf "p%d Profile ::= { imsi \"%d\" }\n", n, n }' > p.asn
    subcheck diff --base base -t t.asn p.asn

- **Right:** seconds. No profile changes the set, and README.md only warns of those that do. Each is
  printed as one change, to `imsi`. With `barred usual` taken out of the base, which means the same,
  it takes 0.2 s.
- **Got:** the right output, after 138 to 172 s. With SEQUENCE OF for SET OF it takes 12 s.
- Likewise, if each profile says `barred usual`, `normalize --defaults omit` takes 107 s and prints
  no set. Without those words it prints the same text in 0.2 s.

### Bug 3: `diff --defaults spell` can print a value that depends on itself

    t.asn      T ::= SET { kids SET OF T DEFAULT { leaf } }
    base.asn   base T ::= {}
    p.asn      leaf T ::= { kids {} }

    subcheck diff --base base -t t.asn -t base.asn p.asn > changes.asn
    subcheck normalize -t t.asn -t base.asn changes.asn

- **Right:** `leaf T ::= { kids {} }`, by rule 9. `base.asn` is just what `normalize --defaults omit`
  prints for the base, and NOTES.md allows a base that isn't printed to leave out its defaults.
- **Got:** `diff` prints `leaf T ::= base WITH { kids[0] ABSENT }`, and reading that fails with
  `base: DEFAULT of kids is defined in terms of itself`. It does read back if the base is spelled out,
  or if `diff` had `--defaults omit`.

### For the owner to decide
README.md or NOTES.md names each of these gaps. I tried them, and they could hurt a user. The first
three use bug 1's files, without `Account`.

1. **Should `diff` warn, or print a set whole, if the base's set isn't written in order?** Reading its
   output with the same `-t base.asn` that made it turns `bob`'s 1, 2, 4 into 1, 3, 4, with no error.
   That's the most natural way to read it, so this is likelier than any of the bugs.
2. **Should normalizing a base alone be able to change its variants?** Once `base.asn` is replaced by
   its normal form, `guest` bars 2, 3 in place of 1, 2, with no error.
3. **Should a DEFAULT that changes a set's item by position be refused?** It's the question at the top
   of NOTES.md. With `DEFAULT alice WITH { barred[0] ABSENT }`, `alice` is printed as 3, 1, 2, against
   the ticket's first rule, and nothing says so. Bug 1 involves such a DEFAULT too.
4. **Should text after a comment's second `--` get a warning?** The line `-- sms, -- data` looks
   commented out, but sets `data`. That follows X.680.
5. **Should sorting a set need memory for defaults that aren't printed?** Take 10,000 records that
   each leave out a DEFAULT of 10,000 items. `normalize --defaults omit` uses 2.5 GB to print 250 KB.

Already decided: 24 references that double at each step, used as a DEFAULT, make `check` use 2 GB.

## 2027-01-07, a second review, at 699673b

The code is as it was above, so bugs 1 to 3 are still open, and the numbers go on from there.

**Tried.** About 24,000 random schemas against a new model, with DEFAULTs that name and change values,
types that recurse, and lists that cross to other types. Both normal forms and `diff`'s output read
back rightly, and normalizing again changed nothing. In 32,000 runs with the values split between a
`-t` file and an operand, 10 failed, all in `diff --defaults spell` with a base that isn't printed.
The five that I read were bugs 1 and 3 again. By hand: a module laid out as 3GPP's are, inline types,
odd constraints, line endings and encodings, pipes and closed streams, huge numbers and octets, long
alias chains, 30,000 types, and deep changes. Nothing panicked.

### Bug 4: `check` takes minutes on profiles that name one shared list

    awk 'BEGIN {
      print "Plmn ::= NumericString (SIZE (5..6)) (FROM (\"0\"..\"9\"))"
      print "Profile ::= SEQUENCE { imsi NumericString, barred SEQUENCE OF Plmn }"
      printf "usual SEQUENCE OF Plmn ::= { \"000000\""
      for (n = 1; n < 10000; n++) printf ", \"%06d\"", n
      print " }"
    }' > t.asn
    awk 'BEGIN { for (n = 0; n < 100000; n++)
      printf "p%d Profile ::= { imsi \"%d\", barred usual }\n", n, n }' > p.asn
    subcheck check -t t.asn p.asn

- **Right:** about a second, for 5 MB of input and no output. With `Nets ::= SEQUENCE OF Plmn`, and
  `Nets` written in both places, it takes 0.2 s. README.md only warns of references that double.
- **Got:** the right answer, after 119 to 139 s. A list of 2,000 items takes 29 s.
- A list type that's written in the field is ordinary, as `apns` is in examples/types.asn. It has no
  name, so a shared list can't be declared with it unless the schema is edited.

### Bug 5: `diff` takes minutes if the base has its own copy of a list that the profiles share

    awk 'BEGIN {
      print "File ::= SEQUENCE { id INTEGER, size INTEGER DEFAULT 1 }"
      print "Profile ::= SEQUENCE { imsi INTEGER, files SEQUENCE OF File }"
      printf "template Profile ::= { imsi 0, files { { id 0 }"
      for (n = 1; n < 10000; n++) printf ", { id %d }", n
      print " } }"
    }' > t.asn
    awk 'BEGIN { for (n = 0; n < 50000; n++)
      printf "p%d Profile ::= template WITH { imsi %d }\n", n, n }' > p.asn
    subcheck normalize --value template t.asn | sed 's/^template/base/' > base.asn
    subcheck diff --base base -t t.asn -t base.asn p.asn

- **Right:** seconds. No profile changes the list, and each is printed with at most one change, to
  `imsi`. With `--base template`, which is the same value, it takes 0.1 s.
- **Got:** the right output, after 121 s. If the base was normalized with `--defaults omit`, 37 s.
- It's like bug 2, but has no set, and the list isn't a DEFAULT. So try both after mending either.

### Bug 6: `diff` reports changes in a set that equals the base's, depending on its written order

    p.asn   Band ::= INTEGER { low(8), high(40) }
            base SET OF SET OF INTEGER ::= { { 8 }, { 9 } }
            one SET OF SET OF Band ::= { { 8 }, { 9 } }
            two SET OF SET OF Band ::= { { 9 }, { 8 } }

    subcheck diff --base base p.asn

- **Right:** `base WITH {}` for both. They have one type, differ only in a set's order, and equal the
  base. README.md says that `diff` compares by meaning, and finds no changes between equal values.
- **Got:** `base WITH {}` for `one`, but `base WITH { [0][0] 9, [1][0] low }` for `two`. Once the values
  are normalized, `one` gets those changes too.
- It's the least of the three. The output reads back rightly, and it needs a base of another list
  type, under which the items sort differently.

### More for the owner to decide
README.md or NOTES.md names each of these gaps too.

6. **Should `diff` match a set's items by value?** If the base bars 2, 3, 4, 5 and a profile also bars
   1, it prints five changes, from `barred[0] 1` to `barred[4] 5`. So 5 looks like the new network,
   and large sets still have to be compared by hand.
7. **Should a variant that adds one item to a list store the whole list?** For 10,000 variants that
   each add to a set of 10,000, `check` uses 3 GB, on under 1 MB of input. `diff` also takes 30 s.
8. **Should wrapping a string between words get a warning?** `"Test Operator`, with `Roaming"` on the
   next line, becomes `"Test OperatorRoaming"`, even if a blank is left at the break. That follows X.680.
9. **Should a file that holds both types and values have a normal form that reads back?** Its output
   fails alone, since it has no types, and fails with `-t` and that file, since each value is then
   defined twice. Replacing the file with its normal form loses its types.
