// Keeps the latest of a series' finished chunks, in memory that's allocated once.
//
// A Chunk takes 1.7 KB beyond its capacity, which only appending needs. So each slot here has just
// a chunk's plain bytes and its summary, and all the slots share one block and its padding.

import ../codec/decoder { padding }
import ../seriespack { Capacity }
import ./summary { Summary }

pub type Ring {
  pub readonly capacity: Capacity,
  pub readonly size: Size = 0,
  pub readonly packed_size: Size = 0,
  oldest: Size = 0,
  slots: List<Summary>,
  bytes: List<u8>,
}
  where bytes.size == slots.size * capacity + padding
    and size <= slots.size
    and oldest < max(slots.size, 1)
  claim every slot, chunk in @slots {
    chunk.bytes.size <= @capacity and appears_at(@bytes, chunk.bytes, slot * @capacity)
  }
  claim @packed_size == in_order(@slots, @oldest, @size).sum(chunk => chunk.bytes.size)
  claim @slots.size * @capacity <= 1 << 48

pub spec fn Ring.slot_count(self) -> Int { @slots.size }

// The chunks, oldest first.
pub spec fn Ring.chunks(self) -> [Summary] { in_order(@slots, @oldest, @size) }

spec fn in_order(slots: [Summary], oldest: Int, size: Int) -> [Summary] {
  opaque

  require 0 <= oldest <= slots.size, 0 <= size <= slots.size
  claim result.size == size
  claim every i in 0..size {
    identical(
      result[i],
      slots[if oldest + i < slots.size { oldest + i } else { oldest + i - slots.size }],
    )
  }

  (slots[oldest..] + slots[..oldest])[..size]
}

// Returns an empty ring for up to `slot_count` chunks, which may be 0.
pub fn Ring.new(capacity: Capacity, slot_count: Size) -> Ring {
  require slot_count * capacity <= 1 << 48
  claim result.capacity == capacity and result.slot_count() == slot_count and result.size == 0

  Ring {
    capacity,
    slots: List.filled(slot_count, Summary.unused()),
    bytes: List.filled(slot_count * capacity + padding, u8(0)),
  }
}

// Returns a chunk's summary. The oldest has the index 0.
pub inline fn Ring.get(self, index: Size) -> Summary {
  require index < @size
  claim identical(result, @chunks()[index])

  @slots[@slot_of(index)]
}

// Returns a chunk's plain bytes, and enough of what follows for a decoder.
pub inline fn Ring.padded_bytes(self, index: Size) -> [u8] {
  require index < @size
  claim @chunks()[index].is_stored_in(result)

  at = @slot_of(index) * @capacity
  @bytes[at..at + @capacity + padding]
}

// Adds a chunk, and drops the oldest if that's one too many.
pub fn Ring.push(edit self, chunk: Summary, plain: [u8]) {
  spec all = (old self).chunks() + [chunk]

  require plain.size <= @capacity
  proved require plain == chunk.bytes
  claim @capacity == old @capacity and @slot_count() == (old self).slot_count()
  claim identical(@chunks(), if all.size > @slot_count() { all[1..] } else { all })

  if @slots.is_empty() { return }
  if @size == @slots.size { @drop_oldest() }
  proof size_is_bounded(self)
  slot = @slot_of(@size)
  at = slot * @capacity
  @bytes[at..at + plain.size].copy_from(plain)
  @slots[slot] = chunk
  @packed_size += plain.size
  @size += 1
}

// Drops that many of the oldest chunks, which frees their slots.
pub fn Ring.drop(edit self, count: Size) {
  require count <= @size
  claim @capacity == old @capacity and @slot_count() == (old self).slot_count()
  claim identical(@chunks(), (old self).chunks()[count..])

  for done in 0..count {
    invariant identical(@chunks(), (old self).chunks()[done..])

    @drop_oldest()
  }
}

fn Ring.drop_oldest(edit self) {
  require @size > 0
  claim identical(@chunks(), (old self).chunks()[1..])

  (@oldest, @size, @packed_size) = (@slot_of(1), @size - 1, @packed_size - @get(0).size())
}

inline fn Ring.slot_of(self, index: Size) -> Int {
  slot = @oldest + index
  if slot < @slots.size { slot } else { slot - @slots.size }
}

pub proof fn size_is_bounded(ring: Ring) {
  claim ring.packed_size <= ring.size * ring.capacity <= 1 << 48
  claim every chunk in ring.chunks() { chunk.bytes.size <= ring.capacity }
}
