// Bit strings. Bit 0 is the first digit that's written. Only the positions of the ones are kept,
// since a type may give a name to a very high bit.

pub type Bits { pub readonly size: Int, pub readonly ones: List<Int> }
  claim @size >= 0
  claim every position in @ones { 0 <= position < @size }
  // In rising order, so that equal bit strings are ==.
  claim @ones.strictly_sorted((a, b) => a < b)

pub spec fn Bits.bit(self, at: Int) -> Int {
  if @ones.has(at) { 1 } else { 0 }
}

pub spec fn Bits.has_no_trailing_zero(self) -> Bool { @size == 0 or @ones.has(@size - 1) }

// The value of the hex digit at this position. Its first bit is its highest.
pub spec fn Bits.hex_digit(self, at: Int) -> Int {
  8 * @bit(4 * at) + 4 * @bit(4 * at + 1) + 2 * @bit(4 * at + 2) + @bit(4 * at + 3)
}

pub fn Bits.of_binary(digits: [u8]) -> Bits {
  claim result.size == digits.size
  claim every at in 0..digits.size { result.ones.has(at) == (digits[at] == '1') }

  var ones = List<Int>()
  for at, digit in digits {
    if digit == '1' { ones.push(at) }
  }

  Bits { size: digits.size, ones }
}

pub fn Bits.of_hex(digits: [u8]) -> Bits {
  claim result.size == 4 * digits.size
  claim every at in 0..digits.size { result.hex_digit(at) == digit_of(digits[at]) }

  var binary = List<u8>()
  for done, digit in digits {
    invariant binary.size == 4 * done
    invariant every at in 0..done { four_digits(binary, 4 * at) == digit_of(digits[at]) }

    nibble = digit.to_digit(16) else panic("a hex token holds only hex digits")
    binary.push(binary_digit(nibble / 8))
    binary.push(binary_digit(nibble / 4))
    binary.push(binary_digit(nibble / 2))
    binary.push(binary_digit(nibble))
  }

  Bits.of_binary(binary)
}

fn binary_digit(n: Int) -> u8 {
  if n % 2 == 1 { '1' } else { '0' }
}

// The number that four binary digits make.
fn four_digits(binary: [u8], start: Int) -> Int {
  8 * Int(binary[start] == '1')
    + 4 * Int(binary[start + 1] == '1')
    + 2 * Int(binary[start + 2] == '1')
    + Int(binary[start + 3] == '1')
}

// The shortest string that has just these bits set.
pub fn Bits.of_positions(positions: Set<Int>) -> Bits {
  require positions.all(position => position >= 0)
  claim every position: Int { result.ones.has(position) == positions.has(position) }
  claim result.size == 0 or result.ones.has(result.size - 1)

  ones = positions.keys().sorted()
  Bits { size: (ones.last() else -1) + 1, ones }
}

pub fn Bits.ends_with_zero(self) -> Bool {
  claim result != @has_no_trailing_zero()

  (@ones.last() else -1) < @size - 1
}

// Where a type names its bits, trailing zeros mean nothing (X.680, 22.7).
pub fn Bits.without_trailing_zeros(self) -> Bits {
  claim every position: Int { result.ones.has(position) == @ones.has(position) }
  claim result.size == 0 or result.ones.has(result.size - 1)

  Bits { size: (@ones.last() else -1) + 1, ones: @ones }
}

// Writes `size` digits, by adding zeros at the end.
pub fn Bits.binary(self, size: Int) -> List<u8> {
  require size >= @size
  claim result.size == size
  claim every at in 0..size {
    result[at] == if @ones.has(at) { '1' } else { '0' }
  }

  var digits = List.filled(size, u8('0'))
  for position in @ones { digits[position] = '1' }
  digits
}

// Bit 0 is the highest bit of the first octet.
pub fn Bits.octets(self) -> List<u8> {
  require @size % 8 == 0
  claim 8 * result.size == @size
  claim every at in 0..result.size {
    result[at] == 16 * @hex_digit(2 * at) + @hex_digit(2 * at + 1)
  }

  binary = @binary(@size)
  List.filled_by(
    @size / 8,
    at => u8(16 * four_digits(binary, 8 * at) + four_digits(binary, 8 * at + 4)),
  )
}

// Reading binary digits and writing them again gives the same digits.
pub proof fn binary_reads_back(digits: [u8]) {
  require every digit in digits { digit is '0' | '1' }
  claim Bits.of_binary(digits).binary(digits.size) == digits
}

// Bit strings of one length that have the same bits set are ==, however each was written. That's
// how a field is compared with its default.
pub proof fn same_bits_are_equal(a: Bits, b: Bits) {
  require a.size == b.size, every at in 0..a.size { a.ones.has(at) == b.ones.has(at) }
  claim a == b

  prove every at in a.ones { b.ones.has(at) }
  prove every at in b.ones { a.ones.has(at) }

  // There's only one way to put the same positions in rising order.
  same_members_sorted(a.ones, b.ones, (x, y) => x < y)
}
