Subscriber ::= SEQUENCE {
  imsi     NumericString (SIZE (6..15)),
  services BIT STRING { voice(0), sms(1), data(2) },
  barred   SET OF NumericString,
  qci      INTEGER (1..255) DEFAULT 9
}

ann Subscriber ::= { imsi "001010000000001", services { sms, voice }, barred { "26201", "00102" } }
