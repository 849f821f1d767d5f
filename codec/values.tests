type History { latest: Latest = Latest {}, slots: Slots = [0; slot_count] }

fn History.new() -> History { History {} }
fn History.advance(edit self, value: u64, span: Span) { @latest.advance(edit @slots, value, span) }

data Decoded { value: u64, span: Span, end: Int }

fn History.read(self, bytes: [u8], at: Size) -> Decoded? {
  var latest = @latest, slots = @slots
  end = try latest.read(edit slots, bytes, at, low_bits(stream.peek(bytes, at), 22))
  Decoded { value: latest.value, span: latest.span, end }
}

// Slot 1 holds 0xf000 and slot 2, the newest, 0x0f00. The span is bits 8 to 23.
fn sample_history() -> History {
  var history = History.new()
  for value in [u64(0xf000), 0x0f00] { history.advance(value, Span { shift: 8, width: 16 }) }
  history
}

fn History.code_for(self, value: u64, slot: Slot) -> Code {
  if slot != @latest.slot { return @latest.code_against_older(value, slot, @slots[slot]) }
  if value != @latest.value { return @latest.code_against_previous(value) }
  Code { head: repeat_code, body: Field { bits: 0, width: 0 }, span: @latest.span }
}

fn sample_size(value: u64, slot: Slot) -> Int { sample_history().code_for(value, slot).size() }

test "each form has the size that the format gives it" {
  expect sample_size(0x0f00, 2) == 1
  expect sample_size(0x0f81, 2) == 3 + 12 + 8
  expect sample_size(0x100_0e00, 2) == 3 + 12 + 17
  expect sample_size(0xf000, 1) == 3 + 7
  expect sample_size(0xf005, 1) == 3 + 7 + 12 + 3
}

test "the last span is kept unless a new one is cheaper" {
  expect sample_size(0xff_f000, 2) == 3 + 16
  expect sample_size(0x1000, 2) == 3 + 16
  expect sample_size(0x0800, 2) == 3 + 12 + 3
}

test "a repeat takes no slot, and the slots are reused in rotation" {
  var history = History.new()
  for value in 1..=slot_count + 1 {
    for _ in 0..2 { history.advance(u64(value), history.latest.span) }
  }

  expect history.latest.slot == 1 and history.slots[..3] == [128, 129, 2]
}

fn reads_back(history: History, value: u64, slot: Slot, at: u8) -> Bool {
  var bytes = [u8(0); 64], writer = stream.Writer.at(bytes, at)
  code = history.code_for(value, slot)
  writer.put_pair(edit bytes, code.head, code.body)
  end = writer.end
  writer.put_pair(
    edit bytes,
    Field { bits: 1, width: 1 },
    Field { bits: u64.max_value(), width: 64 },
  )

  // A value that equals the previous one leaves the span, whichever form it has.
  span = if value == history.latest.value { history.latest.span } else { code.span }
  end == at + code.size() and history.read(bytes, at) == Decoded { value, span, end }
}

// The newest slot always holds the previous value, and `Latest.read` requires that. All else in a
// history is free.
test "any value is read back against any slot" (
  latest: Latest,
  slots: Slots,
  value: u64,
  slot: Slot,
  at: u8,
) {
  var history = History { latest, slots }
  history.slots[latest.slot] = latest.value
  expect reads_back(history, value, slot, at)
  expect reads_back(history, value, history.latest.slot, at)
  expect reads_back(history, history.slots[slot], slot, at)
}

test "a difference in every span is read back" {
  history = sample_history()
  for low in 0..64 {
    for high in low..64 {
      difference = (u64(1) << low) | (u64(1) << high)
      for slot in [u8(1), 2] {
        expect reads_back(history, history.slots[slot] ^ difference, slot, u8(high))
      }
    }
  }
}

test "a span that runs off the word is refused" {
  var bytes = [u8(0); 32]
  bytes.store_le64(0, 0b111111_000001_101)
  expect History.new().read(bytes, 0) is none
}
