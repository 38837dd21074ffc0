ims Apn ::= { name "ims", qci 5 }

alice Profile ::= {
  imsi "001010000000001",
  services { sms, voice },  -- named bits
  apns { ims, { name "internet", qci 9 } }  -- a list of records
}

bob Profile ::= {
  imsi "001010000000002",
  services 'E4'H,
  auth milenage : { k '00112233 44556677 8899aabb ccddeeff'H },
  template { joint-iso-itu-t 23 143 1 2 4 }
}
