carol Profile ::= {
  imsi "0010100000000003",
  services { voice, fax },
  apns { { name "internet", qci 256 }, enterprise }
}
