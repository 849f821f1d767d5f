// Records two hours of a thermometer in a series that's too small for them all, with a restart
// halfway. An alarm looks once a minute, and a report only looks at the end.

import seriespack/series { Series, SeriesCursor }

const chunk_size = 64
const max_chunks = 4
const alarm_level = 23.0

// A reading in steps of 0.1 that's warmest after an hour.
fn temperature(seconds: Int) -> F64 { F64(230 - (seconds - 3600).abs() / 120) / 10.0 }

// All that outlasts a restart. A real program would write it to a file.
data Saved { alarm: List<u8>, report: List<u8>, history: List<u8>, has_rung: Bool }

fn save(history: Series, alarm: SeriesCursor, report: SeriesCursor, has_rung: Bool) -> Saved {
  // The cursors go first, since one that's ahead of its series' save fails as the wrong series.
  Saved {
    alarm: alarm.sealed_bytes(),
    report: report.sealed_bytes(),
    history: history.sealed_bytes(),
    has_rung,
  }
}

fn restart(saved: Saved) -> (Series, SeriesCursor, SeriesCursor, Bool) {
  history = Series.from_bytes(saved.history, chunk_size, max_chunks)
  alarm = SeriesCursor.from_bytes(saved.alarm)
  report = SeriesCursor.from_bytes(saved.report)
  (history, alarm, report, saved.has_rung)
}

fn main() {
  var history = Series.new(chunk_size, max_chunks, id: 1)
  var alarm = history.cursor(), report = history.cursor(), has_rung = false
  for time in 0..7200 by 15 {
    history.append(time, temperature(time))
    if time == 3600 {
      saved = save(history, alarm, report, has_rung)
      (history, alarm, report, has_rung) = restart(saved)
      Console.print("restarted: {history.count()} points in {saved.history.size} bytes")
    }

    if time % 60 != 0 { continue }
    while alarm.next(history) is some(point) {
      if point.value() >= alarm_level and not has_rung {
        Console.print("alarm: {point.value()} degrees at {point.time}")
        has_rung = true
      }
    }
  }

  history.append(60, 99.9) catch refusal { Console.print("refused: {refusal}") }

  // A cursor that has fallen behind says so once, and then goes on from the oldest point.
  var reported = 0
  loop {
    answer = report.next(history) catch :missed(count) {
      Console.print("report: missed {count} points")
      continue
    }

    if answer is none { break }
    reported += 1
  }

  Console.print("report: read {reported} points")
  recent = history.points_between(6600, 7200).map(point => point.value())
  mean = recent.sum() / F64(recent.size)
  Console.print("last ten minutes: {recent.size} points, with a mean of {mean.to_fixed(2)}")
}
