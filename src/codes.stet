// Writes and reads numbers of up to 64 bits, lowest bit first. The bit library moves at most 32 at
// a time, so a wider number goes in two halves.

must not panic

import cursor/low_bits { Writer, number_at }
import ./field { Width }

pub fn put(edit writer: Writer, code: u64, width: Width) {
  proved require code < 1 << width

  claim writer.extends(old writer) and writer.position() == (old writer).position() + width
  claim writer.number_at((old writer).position(), width) == code

  if width <= 32 {
    writer.put(Int.wrap(code), width)
  } else {
    spec start = writer.position()
    writer.put(Int(code % (1 << 32)), 32)
    spec halfway = writer
    writer.put(Int(code / (1 << 32)), width - 32)
    proof number_is_kept(halfway, writer, start, 32)
    proof written_number_splits(writer, start, 32, width - 32)
  }
}

pub fn get(bits: [u8], position: Int, width: Width) -> u64 {
  require 0 <= position <= 8 * bits.size - width

  claim result == number_at(bits, position, width)

  if width <= 32 { return get_half(bits, position, width) }
  proof low_bits.number_splits(bits, position, 32, width - 32)
  get_half(bits, position, 32) + (1 << 32) * get_half(bits, position + 32, width - 32)
}

fn get_half(bits: [u8], position: Int, width: Int) -> u64 {
  require 0 <= position, 0 <= width <= 32

  claim result == number_at(bits, position, width) and result < 1 << 32

  word = low_bits.peek_at(bits, position)
  proof low_bits.buffer_has_number(word, bits, position, 64 - (position & 7), width)
  word & ((u64(1) << width) - 1)
}

// Returns the bytes, with the last one filled up with zeros.
pub fn finish(take writer: Writer) -> List<u8> {
  claim result.size == ((old writer).position() + 7) / 8
  claim has_bits_of(result, old writer)
  claim every i in (old writer).position()..8 * result.size { low_bits.bit_at(result, i) == 0 }

  writer.align()
  writer.finish()
}

pub spec fn has_bits_of(bits: [u8], writer: Writer) -> Bool {
  every i in 0..writer.position() {
    low_bits.bit_at(bits, i) == low_bits.written_bit(writer.out, writer.out.size, writer.buffer, i)
  }
}

// Later writes leave a number alone.
pub proof fn number_is_kept(before: Writer, after: Writer, position: Int, width: Int) {
  require after.extends(before), 0 <= position, position + width <= before.position()

  claim after.number_at(position, width) == before.number_at(position, width)
}

// The finished bytes have each number that was written.
pub proof fn number_reads_back(bits: [u8], writer: Writer, position: Int, width: Int) {
  require has_bits_of(bits, writer), 0 <= position, position + width <= writer.position()

  claim number_at(bits, position, width) == writer.number_at(position, width)
}

proof fn written_number_splits(writer: Writer, position: Int, low: Int, high: Int) {
  require 0 <= low, 0 <= high
  decreases low

  claim writer.number_at(position, low + high)
    == writer.number_at(position, low) + pow2(low) * writer.number_at(position + low, high)

  if low > 0 { written_number_splits(writer, position + 1, low - 1, high) }
}
