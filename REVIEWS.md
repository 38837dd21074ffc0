# Reviews

## 2027-01-07, at 7fa88df

**Tried.** About 20,000 random schemas with sets, DEFAULTs, choices, named bits and changes, against
a separate model: both normal forms, reading them back, and `diff` read back with its base printed or
normalized in another run. Each was also damaged or cut short. None gave a wrong answer or a panic.
By hand: DEFAULTs made from printed values, odd numbers and strings, notation inside strings, the
nesting limit, 100,000 syntax errors, a chain of 100,000 variants, large sets, a file given twice or
through a link, and a full disk.

### Bug 1: `diff`'s output reads back as other profiles, though the base is in normal form

    t.asn      Profile ::= SEQUENCE { barred SET OF INTEGER }
               Account ::= SEQUENCE { profile Profile DEFAULT guest }
    base.asn   alice Profile ::= { barred { 3, 1, 2 } }
    p.asn      guest Profile ::= alice WITH { barred[0] ABSENT }
               bob Profile ::= { barred { 1, 2, 4 } }

    subcheck diff --base alice -t t.asn -t base.asn p.asn > changes.asn
    subcheck normalize -t t.asn -t p.asn base.asn > normal.asn
    subcheck normalize -t t.asn -t normal.asn changes.asn

- **Right:** `guest` bars 1, 2 and `bob` bars 1, 2, 4, by rule 9 of NOTES.md.
- **Got:** `guest` bars 1, 3 and `bob` bars 1, 3, 4. All three commands exit with 0 and say nothing.
  `changes.asn` has `barred[2] 4` for `bob`, while `normal.asn` has `alice` as 3, 1, 2.
- `normalize --value alice` prints her that way too. It needs a DEFAULT that names a profile which
  changes the base's set by position, but then it spoils unrelated profiles such as `bob`.

### Bug 2: `diff` takes minutes on profiles that all have the same large set

    awk 'BEGIN {
      print "Nets ::= SET OF NumericString"
      print "Profile ::= SEQUENCE { imsi NumericString, barred Nets DEFAULT usual }"
      print "base Profile ::= { imsi \"0\", barred usual }"
      printf "usual Nets ::= { \"000000\""
      for (n = 1; n < 10000; n++) printf ", \"%06d\"", n * 7919 % 1000000
      print " }"
    }' > t.asn
    awk 'BEGIN { for (n = 0; n < 50000; n++) printf "p%d Profile ::= { imsi \"%d\" }\n", n, n }' > p.asn
    subcheck diff --base base -t t.asn p.asn

- **Right:** seconds. No profile changes the set, and README.md only warns of those that do. Each is
  printed as one change, to `imsi`. With `barred usual` taken out of the base, which means the same,
  it takes 0.2 s.
- **Got:** the right output, after 138 to 172 s. With SEQUENCE OF for SET OF it takes 12 s.
- Likewise, if each profile says `barred usual`, `normalize --defaults omit` takes 107 s and prints
  no set. Without those words it prints the same text in 0.2 s.

### Bug 3: `diff --defaults spell` can print a value that depends on itself

    t.asn      T ::= SET { kids SET OF T DEFAULT { leaf } }
    base.asn   base T ::= {}
    p.asn      leaf T ::= { kids {} }

    subcheck diff --base base -t t.asn -t base.asn p.asn > changes.asn
    subcheck normalize -t t.asn -t base.asn changes.asn

- **Right:** `leaf T ::= { kids {} }`, by rule 9. `base.asn` is just what `normalize --defaults omit`
  prints for the base, and NOTES.md allows a base that isn't printed to leave out its defaults.
- **Got:** `diff` prints `leaf T ::= base WITH { kids[0] ABSENT }`, and reading that fails with
  `base: DEFAULT of kids is defined in terms of itself`. It does read back if the base is spelled out,
  or if `diff` had `--defaults omit`.

### For the owner to decide
README.md or NOTES.md names each of these gaps. I tried them, and they could hurt a user. The first
three use bug 1's files, without `Account`.

1. **Should `diff` warn, or print a set whole, if the base's set isn't written in order?** Reading its
   output with the same `-t base.asn` that made it turns `bob`'s 1, 2, 4 into 1, 3, 4, with no error.
   That's the most natural way to read it, so this is likelier than any of the bugs.
2. **Should normalizing a base alone be able to change its variants?** Once `base.asn` is replaced by
   its normal form, `guest` bars 2, 3 in place of 1, 2, with no error.
3. **Should a DEFAULT that changes a set's item by position be refused?** It's the question at the top
   of NOTES.md. With `DEFAULT alice WITH { barred[0] ABSENT }`, `alice` is printed as 3, 1, 2, against
   the ticket's first rule, and nothing says so. Bug 1 involves such a DEFAULT too.
4. **Should text after a comment's second `--` get a warning?** The line `-- sms, -- data` looks
   commented out, but sets `data`. That follows X.680.
5. **Should sorting a set need memory for defaults that aren't printed?** Take 10,000 records that
   each leave out a DEFAULT of 10,000 items. `normalize --defaults omit` uses 2.5 GB to print 250 KB.

Already decided: 24 references that double at each step, used as a DEFAULT, make `check` use 2 GB.
