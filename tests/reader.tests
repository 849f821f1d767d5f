// Compares loading and reading with a plain reader that takes a bit at a time. The bytes are made
// of random codes, so they have what no writer makes: codes that are longer than needed, and
// damage.

import random
import seriespack { Chunk, Cursor, Point }
import ./helpers { plain_bytes }

type Reader {
  bits: List<u8>,
  at: Int = 0,
  points: List<Point> = [],
  slots: [u64; 128] = [0; 128],
  newest: Int = 0,
  shift: Int = 0,
  width: Int = 64,
}

// Returns none if the bits run out.
fn Reader.number(edit self, width: Int) -> u64? {
  var number = u64(0)
  for i in 0..width { number |= u64(try @bits.get(@at + i)) << i }
  @at += width
  number
}

fn Reader.time(edit self) -> Int? {
  var zeros = 0
  while zeros < 9 and (try @number(1)) == 0 { zeros += 1 }
  number = try @number(if zeros == 9 { 64 } else { 4 * zeros })
  change = if number % 2 == 0 { Int(number / 2) } else { -Int(number / 2) - 1 }

  n = @points.size
  last = if n >= 1 { @points[n - 1].time } else { Int.min_value() }
  spacing = if n >= 2 { last -% @points[n - 2].time } else { 0 }
  time = last +% spacing +% change
  if time < last { none } else { time }
}

fn Reader.value(edit self) -> u64? {
  previous = @slots[@newest]
  if (try @number(1)) == 0 { return previous }

  has_slot = (try @number(1)) == 1
  has_span = (try @number(1)) == 1
  var value = if has_slot { @slots[Int(try @number(7))] } else { previous }
  var shift = @shift, width = @width
  if has_span {
    shift = Int(try @number(6))
    width = Int(try @number(6)) + 1
    if shift + width > 64 { return none }
  }

  if has_span or not has_slot { value ^= (try @number(width)) << shift }
  if value != previous {
    @newest = (@newest + 1) % 128
    @slots[@newest] = value
    (@shift, @width) = (shift, width)
  }

  value
}

// Returns false at a bad point.
fn Reader.read_all(edit self) -> Bool {
  while @at < @bits.size {
    time = @time() else return false
    bits = @value() else return false
    @points.push(Point { time, bits })
  }

  true
}

fn digits(number: u64, count: Int) -> List<u8> { List.filled_by(count, i => u8((number >> i) & 1)) }

// Returns the chunk that the bits load as, or none if they're rightly refused.
fn check_against_plain(bits: List<u8>) -> Chunk? {
  var reader = Reader { bits }
  if not reader.read_all() {
    expect Chunk.from_bytes(plain_bytes(bits)) fails :bad_point(index)
      and index == reader.points.size
    return none
  }

  chunk = Chunk.from_bytes(plain_bytes(bits))
  expect chunk.count == reader.points.size and chunk.last_time() == reader.points.last()?.time
  expect chunk.points().list() == reader.points

  var cursor = Cursor.new()
  for point in reader.points { expect cursor.next(chunk) == point }
  expect cursor.next(chunk) is none
  chunk
}

fn time_code(number: u64, groups: Int) -> List<u8> {
  if groups > 8 { return digits(0, 9) + digits(number, 64) }
  digits(0, groups) + [1] + digits(number, 4 * groups)
}

type Form = repeat | kept_span | new_span | same_slot | other_slot

// Adds a code with random fields, and keeps the reader up with it. Narrow spans and the newest slot
// are favored, so that a value often turns out to equal the previous one.
fn Reader.add_code(edit self, edit rng: random.Rng, form: Form) {
  groups = if rng.below(40) == 0 { rng.below(10) } else { Int(rng.below(4) == 0) }
  slot = digits(u64(if rng.below(8) == 0 { @newest } else { rng.below(128) }), 7)
  width = 1 + rng.below(if rng.below(2) == 0 { 3 } else { 64 })
  span = digits(u64(rng.below(65 - width)), 6) + digits(u64(width - 1), 6)

  // An odd number shrinks the spacing, so a large one would send the time back.
  @bits.extend(time_code((rng.next() >> 30) & if groups > 1 { ~1 } else { 15 }, groups))
  @bits.extend(match form {
    :repeat => digits(0, 1)
    :kept_span => digits(0b001, 3) + digits(rng.next(), @width)
    :new_span => digits(0b101, 3) + span + digits(rng.next(), width)
    :same_slot => digits(0b011, 3) + slot
    :other_slot => digits(0b111, 3) + slot + span + digits(rng.next(), width)
  })

  expect @read_all()
}

// Returns 400 or more valid codes, in runs of one form and in mixtures.
fn valid_bits(edit rng: random.Rng) -> List<u8> {
  var reader = Reader { bits: time_code(0, 0) + [0] + time_code(20_000, 4) + [0] }
  expect reader.read_all()
  while reader.points.size < 400 {
    forms = rng.sample(Form.all, rng.between(1, 5))
    for _ in 0..rng.below(150) { reader.add_code(edit rng, forms[rng.below(forms.size)]) }
  }

  reader.bits
}

test "any bits load as they do in a plain reader" (bits: List<Bool>) {
  _ = check_against_plain(bits.map(bit => u8(Int(bit))))
}

test "so do long runs of every form, whole, cut short, and with a bit flipped" (seed: u8) {
  var rng = random.new(Int(seed)), bits = valid_bits(edit rng)
  expect check_against_plain(bits) is not none
  _ = check_against_plain(copy bits[..rng.below(bits.size)])
  bits[rng.below(bits.size)] ^= 1
  _ = check_against_plain(bits)
}

test "a time that goes back or overflows is found anywhere in a run" (good_count: u8) {
  code = each(digits(0, 1), digits(0b11_000001_000000_101, 17), digits(0b0000001_011, 10))
  overflows = each(false, true)

  // The spacing is 1. Either it shrinks by 2, or the times run past the largest Int.
  start = if overflows { 2 * u64(good_count) + 3 } else { 0 }
  var bits = time_code(start, 9) + [0] + time_code(2, 1) + [0]
  for i in 0..Int(good_count) + 100 {
    bits.extend(time_code(3, Int(i == good_count and not overflows)) + code)
  }

  expect Chunk.from_bytes(plain_bytes(bits)) fails :bad_point(index)
    and index == Int(good_count) + 2
  expect check_against_plain(bits) is none
}
