fn changes_of(times: [Int]) -> List<u64> {
  var ticks = Ticks.new(), changes = List<u64>()
  for time in times {
    changes.push(ticks.change_to(time))
    ticks.advance(time, is_first: changes.size == 1)
  }

  changes
}

test "after the first two times, only a change in spacing counts" {
  expect changes_of([1000, 1015, 1030, 1045, 1061, 1075])[1..] == [30, 0, 0, 2, 3]
}

test size_of {
  0               => 1
  1               => 6
  15              => 6
  16              => 11
  0xffff_ffff     => 41
  0x1_0000_0000   => 73
  u64.max_value() => 73
}

test "any time is recovered from its change" (ticks: Ticks, time: Int) {
  expect ticks.time_after(ticks.change_to(time)) == time
}

test "changes of every width are read back from every offset, whatever follows" {
  for width in 0..=64 {
    largest = stream.low_bits(u64.max_value(), width)
    for change in [largest, largest - largest / 2] {
      for at in 0..64 {
        var bytes = [u8(0); 40], writer = Writer.at(bytes, at)
        write(edit writer, edit bytes, change)
        end = writer.end
        writer.put_pair(
          edit bytes,
          Field { bits: 1, width: 1 },
          Field { bits: u64.max_value(), width: 64 },
        )
        expect end == at + size_of(change)
        (read_change, read_end, next) = read(bytes, at)
        expect read_change == signed(change) and read_end == end and u32.wrap(next) == 0xffff_ffff
        if change <= max_small_change {
          bits = stream.low_bits(stream.peek(bytes, at), end - at)
          expect code_for(change) == Field { bits, width: end - at }
        }
      }
    }
  }
}
