#!/bin/sh
# Tests the output and exit codes of the built program, $PROGRAM. It runs in an empty folder.
set -eu

# Runs a command, saves what it prints in the files out and err, and checks its exit code.
expect_exit() {
  expected_code=$1
  shift
  code=0
  "$@" > out 2> err || code=$?
  if [ "$code" != "$expected_code" ]; then
    echo "$*: expected exit code $expected_code, but got $code: $(cat err)"
    exit 1
  fi
}

expect_text() {
  grep -qF -- "$2" "$1" || { echo "expected '$2' in $1, but got: $(cat "$1")"; exit 1; }
}

cp "$(dirname "$0")"/../examples/*.asn .

expect_exit 0 "$PROGRAM" normalize first.asn
diff - out <<'END'
ann Subscriber ::= {
  imsi "001010000000001",
  services { voice, sms },
  barred {
    "00102",
    "26201"
  },
  qci 9
}
END

expect_exit 0 "$PROGRAM" check -t types.asn profiles.asn

expect_exit 0 "$PROGRAM" normalize -t types.asn --defaults omit --value alice profiles.asn
diff - out <<'END'
alice Profile ::= {
  imsi "001010000000001",
  apns {
    {
      name "ims",
      qci signalling
    },
    {
      name "internet"
    }
  }
}
END

# Omitting defaults and then restoring them gives the same profiles.
"$PROGRAM" normalize -t types.asn profiles.asn > spelled
"$PROGRAM" normalize -t types.asn --defaults omit profiles.asn > omitted
expect_exit 0 "$PROGRAM" normalize -t types.asn - < omitted
diff spelled out
expect_text out 'pdnType ipv4v6'

expect_exit 0 "$PROGRAM" diff --base alice -t types.asn -t profiles.asn --defaults omit variants.asn
diff - out <<'END'
dave Profile ::= alice WITH {
  imsi "001010000000004",
  apns[1].qci signalling
}

erin Profile ::= alice WITH {
  imsi "001010000000004",
  services { data },
  apns[0].name "internet",
  apns[1].name "sos",
  apns[1].qci signalling
}
END

expect_exit 1 "$PROGRAM" normalize -t types.asn mistakes.asn
test ! -s out
diff - err <<'END'
mistakes.asn:2:8: carol.imsi: Imsi allows SIZE (6..15), found 16 characters
mistakes.asn:3:21: carol.services: Services has no bit 'fax'
mistakes.asn:4:33: carol.apns[0].qci: INTEGER allows (1..255), found 256
mistakes.asn:4:40: carol.apns[1]: expected fields in braces for Apn, found 'enterprise', which isn't defined
END

expect_exit 2 "$PROGRAM" check missing
expect_text err 'no such file or folder'

# Output that can't be written isn't taken for success.
if [ -w /dev/full ]; then
  expect_exit 3 sh -c '"$PROGRAM" normalize -t types.asn profiles.asn > /dev/full'
  expect_text err 'the output is incomplete'
fi

expect_exit 0 "$PROGRAM" --help
expect_text out usage
