// Bit strings. Bit 0 is the first digit that's written. Only the positions of the ones are kept,
// since a type may give a name to a very high bit.

// `ones` is in rising order, so that equal bit strings are ==.
pub type Bits { pub readonly size: Int, pub readonly ones: List<Int> }
  claim @size >= 0
  claim every position in @ones { 0 <= position < @size }

pub fn Bits.of_binary(digits: [u8]) -> Bits {
  claim result.size == digits.size
  claim every at in 0..digits.size { result.ones.has(at) == (digits[at] == '1') }

  var ones = List<Int>()
  for at, digit in digits {
    if digit == '1' { ones.push(at) }
  }

  Bits { size: digits.size, ones }
}

pub fn Bits.of_hex(digits: [u8]) -> Bits {
  var binary = ""
  for digit in digits {
    nibble = digit.to_digit(16) else panic("a hex token holds only hex digits")
    binary.add(Int(nibble).to_radix(2, 4))
  }

  Bits.of_binary(binary)
}

// The shortest string that has just these bits set.
pub fn Bits.of_positions(positions: [Int]) -> Bits {
  require positions.all(position => position >= 0)
  claim every position: Int { result.ones.has(position) == positions.has(position) }
  claim result.size == 0 or result.ones.has(result.size - 1)

  Bits { size: (positions.max() else -1) + 1, ones: positions.sorted() }
}

// Where a type names its bits, trailing zeros mean nothing (X.680, 22.7).
pub fn Bits.without_trailing_zeros(self) -> Bits {
  claim every position: Int { result.ones.has(position) == @ones.has(position) }
  claim result.size == 0 or result.ones.has(result.size - 1)

  Bits.of_positions(@ones)
}

// Writes `size` digits, by adding zeros at the end.
pub fn Bits.binary(self, size: Int) -> List<u8> {
  require size >= @size
  claim result.size == size
  claim every at in 0..size {
    result[at] == if @ones.has(at) { '1' } else { '0' }
  }

  var digits = List.filled(size, u8('0'))
  for position in @ones { digits[position] = '1' }
  digits
}

// Bit 0 is the highest bit of the first octet.
pub fn Bits.octets(self) -> List<u8> {
  require @size % 8 == 0

  var octets = List.filled(@size / 8, u8(0))
  for position in @ones { octets[position / 8] |= u8(0x80) >> (position % 8) }
  octets
}

// Reading binary digits and writing them again gives the same digits.
pub proof fn binary_reads_back(digits: [u8]) {
  require every digit in digits { digit is '0' | '1' }
  claim Bits.of_binary(digits).binary(digits.size) == digits
}
