Subscribers DEFINITIONS AUTOMATIC TAGS ::= BEGIN

maxApns INTEGER ::= 4

Digits ::= NumericString (FROM ("0".."9"))
Imsi ::= Digits (SIZE (6..15))
Key ::= OCTET STRING (SIZE (16 | 32))

Services ::= BIT STRING { voice(0), sms(1), data(2), roaming(5) } (SIZE (8))

Authentication ::= CHOICE {
  milenage SEQUENCE { k Key, amf OCTET STRING (SIZE (2)) DEFAULT '8000'H },
  none     NULL,
  ...
}

Apn ::= SEQUENCE {
  name    IA5String (SIZE (1..63)),
  pdnType ENUMERATED { ipv4, ipv6, ipv4v6 } DEFAULT ipv4v6,
  qci     INTEGER { signalling(5), bestEffort(9) } (1..255) DEFAULT bestEffort
}

Profile ::= SEQUENCE {
  imsi     Imsi,
  services Services DEFAULT { voice, sms },
  auth     Authentication DEFAULT none : NULL,
  apns     SEQUENCE SIZE (1..maxApns) OF Apn OPTIONAL,
  template OBJECT IDENTIFIER OPTIONAL
}

END
