dave Profile ::= alice WITH { imsi "001010000000004", apns[1].qci 5 }

erin Profile ::= dave WITH {
  services { data },
  apns[0] ABSENT,  -- positions are dave's, so the next is still [2]
  apns[2] ims WITH { name "sos" }
}
