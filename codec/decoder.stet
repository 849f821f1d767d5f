// Reads points from packed bytes, one at a time or in batches.

part proofs/decoder

import cursor/low_bits as bit_stream { low_mask }
import ./format { State, has_points, header_bits, state_after }
import ./stream { bits_at }
import ./ticks { Ticks }
import ./values { Latest, Slots, slot_count }

// Spare bytes after the points, so that codes can be read and written a word at a time.
pub const padding = 32

// The position of the next point, and all that's needed to read it but the slots. Those are kept
// apart, so that this fits in a cache line, or in registers.
pub data Decoder { at: Size = header_bits, ticks: Ticks = Ticks.new(), latest: Latest = Latest {} }

pub spec fn Decoder.state(self, slots: Slots) -> State {
  State { at: @at, ticks: @ticks, latest: @latest, slots }
}

// Moves past a point, whose time and value are then the latest. Returns false, and changes nothing,
// if the bits aren't the code of one.
pub inline fn Decoder.step(edit self, edit slots: Slots, bytes: [u8], is_first: Bool) -> Bool {
  spec next = (old self).state(old slots).next(bytes, is_first)

  require @at / 8 + padding <= bytes.size
  proved require slots[@latest.slot] == @latest.value
  claim slots[@latest.slot] == @latest.value
  claim if result { @at > old @at }
  claim result == next.is_valid
  claim if result { @state(slots) == next } else { self == old self and slots == old slots }

  (change, value_at, head) = ticks.read(bytes, @at)
  @at = @latest.read(edit slots, bytes, value_at, head) else return false
  @ticks.advance(@ticks.after(change).last, is_first)
  true
}

// This is less than `slot_count`, so each new value of a batch is still in its slot at the end.
const batch_size = 64

// A reader that decodes many points in one tight loop, which has the registers to itself.
pub type Batch {
  pub readonly decoder: Decoder = Decoder {},
  pub readonly slots: Slots = [0; slot_count],
  // Where the last point starts, once the decoder has reached the end.
  pub readonly last_point_at: Size = header_bits,
  pub readonly size: Int = 0,
  pub readonly times: [Int; batch_size] = [0; batch_size],
  pub readonly values: [u64; batch_size] = [0; batch_size],
  // How many points came before these.
  pub readonly start: ProofOnly<Int> = proof_only(0),
} where 0 <= size <= batch_size
  claim @slots[@decoder.latest.slot] == @decoder.latest.value

// How many points have been read.
pub spec fn Batch.count(self) -> Int { @start + @size }

// Whether the batch has the points, and then the state, that the plain reader gets from the bytes.
pub spec fn Batch.has_read(self, bytes: [u8], end: Int) -> Bool {
  0 <= @start
    and @decoder.at <= end
    and @decoder.state(@slots) == state_after(bytes, @count())
    and @holds_points(bytes, @size)
    and if @count() == 0 or @decoder.at == end {
      @last_point_at == state_after(bytes, @count() - 1).at
    }
}

spec fn Batch.holds_points(self, bytes: [u8], size: Int) -> Bool {
  size <= batch_size and every i in 0..size {
    @times[i] == state_after(bytes, @start + i + 1).ticks.last
      and @values[i] == state_after(bytes, @start + i + 1).latest.value
  }
}

// Whether the point after the batch's is the first bad one.
pub spec fn Batch.is_before_bad_point(self, bytes: [u8], end: Int) -> Bool {
  has_points(bytes, end - 1, @count()) and not has_points(bytes, end, @count() + 1)
}

pub fn Batch.new() -> Batch { Batch {} }

// Replaces the batch's points with the next ones, of which there's at least one. Returns false at a
// bad point, and the batch then has the good ones before it. A point is bad if its code is
// impossible or runs past `end`, or if its time goes back.
pub inline fn Batch.refill(edit self, bytes: [u8], end: Size) -> Bool {
  require @decoder.at < end, end / 8 + padding <= bytes.size
  proved require @has_read(bytes, end)
  claim @start == (old self).count()
  claim if result {
    1 <= @size <= @decoder.at - old @decoder.at and @decoder.at <= end
  }

  claim if result { @has_read(bytes, end) } else { @is_before_bad_point(bytes, end) }

  @start = proof_only(@count())
  @size = 0
  if @decoder.at == header_bits { return @read_first(bytes, end) }
  @read_repeats(bytes, end)
  @size >= group_size or @read_any(bytes, end)
}

fn Batch.read_first(edit self, bytes: [u8], end: Size) -> Bool {
  require @decoder.at < end, end / 8 + padding <= bytes.size
  proved require @has_read(bytes, end), @count() == 0
  claim @start == old @start
  claim if result { @size == 1 and old @decoder.at < @decoder.at <= end }
  claim if result { @has_read(bytes, end) } else { @is_before_bad_point(bytes, end) }

  proof format.one_more(bytes, 0)
  if not @decoder.step(edit @slots, bytes, is_first: true) or @decoder.at > end { return false }
  @times[0] = @decoder.ticks.last
  @values[0] = @decoder.latest.value
  @size = 1
  true
}

// Fills the batch with points of any kind, or reads to the end.
simd fn Batch.read_any(edit self, bytes: [u8], end: Size) -> Bool {
  require @decoder.at < end, end / 8 + padding <= bytes.size, @size < batch_size
  proved require @has_read(bytes, end), @count() > 0
  claim @start == old @start
  claim if result { @has_read(bytes, end) } else { @is_before_bad_point(bytes, end) }
  claim if result {
    1 <= @size - old @size <= @decoder.at - old @decoder.at and @decoder.at <= end
  }

  var size = @size
  while size < batch_size and @decoder.at < end {
    // The decoder keeps in step with the plain reader.
    invariant @decoder.state(@slots) == state_after(bytes, @start + size)

    proof format.one_more(bytes, @start + size)
    last = @decoder.ticks.last
    @last_point_at = @decoder.at
    if not @decoder.step(edit @slots, bytes, is_first: false) or @decoder.ticks.last < last {
      @size = size
      return false
    }

    @times[size] = @decoder.ticks.last
    @values[size] = @decoder.latest.value
    size += 1
  }

  // Only the last point can have run past the end.
  @size = size - Int(@decoder.at > end)
  @decoder.at <= end
}

// A short time code and a repeated value take at most 7 bits, so one word holds a group of them.
const group_size = 8
const group_bits = 7 * group_size

// Reads points for as long as their value repeats and their time has a short code, as in a steady
// series. It always leaves the last point, and any that's bad.
simd fn Batch.read_repeats(edit self, bytes: [u8], end: Size) {
  require @decoder.at < end, end / 8 + padding <= bytes.size
  proved require @has_read(bytes, end), @start > 0, @size == 0
  claim old @decoder.at + @size <= @decoder.at < end
  claim @start == old @start and @has_read(bytes, end)

  var at = @decoder.at, times = @decoder.ticks, size = 0
  while size + group_size <= batch_size and at + group_bits < end {
    // The prover can do without this, but it's the loop's idea: only the position and times move.
    invariant state_after(bytes, @start + size)
      == State { ..@decoder.state(@slots), at, ticks: times }

    spec peeked = stream.peek_57(bytes, at)

    // The one on top shows how many bits have been shifted out.
    var word = stream.peek_57(bytes, at) | (1 << 63), count = 0
    for k in 0..group_size {
      invariant count == k and k <= word.leading_zeros() <= 7 * k
      invariant word == (peeked | (1 << 63)) >> word.leading_zeros()
      invariant state_after(bytes, @start + size + k)
        == State { ..@decoder.state(@slots), at: at + word.leading_zeros(), ticks: times }

      // The group's times are stored as they're read. Its one value is stored afterward.
      invariant every i in size..size + k {
        @times[i] == state_after(bytes, @start + i + 1).ticks.last
          and @decoder.latest.value == state_after(bytes, @start + i + 1).latest.value
      }

      change = repeat_changes[Int(word & 127)]
      next = times.after(change)
      if change == not_a_repeat or next.last < times.last { break }
      proof group_has_code(bytes, at, peeked, word.leading_zeros())
      proof repeat_is_read(bytes, @start + size + k, word)
      times = next
      @times[size + k] = times.last
      word = if word & 1 == 1 { word >> 2 } else { word >> 7 }
      count += 1
    }

    for k in 0..group_size { @values[size + k] = @decoder.latest.value }
    at += word.leading_zeros()
    size += count
    if count < group_size { break }
  }

  @decoder.at = at
  @decoder.ticks = times
  @size = size
}

// For each 7 bits, the change in spacing of the repeat that they begin with.
const repeat_changes: [i8; 128] = make_repeat_changes()
const not_a_repeat = -128

fn make_repeat_changes() -> [i8; 128] {
  var changes = [i8(not_a_repeat); 128]
  for rest in 0..32 { changes[4 * rest + 0b01] = 0 }
  for number in 0..16 { changes[4 * number + 0b10] = i8(ticks.signed(u64(number))) }
  changes
}
