// What SMPTE timecode means, for the laws in proved_smpte.stet. It shares nothing with smpte.stet
// but the names of the rates, so that a slip in either is caught.

import ./smpte { FrameRate, Timecode }

// `frames` frames play in `seconds` seconds. They're numbered from 0 to `last_number`, except that
// nine minutes in ten start at `skips_to`.
internal data Standard { frames: Int, seconds: Int, last_number: Int, skips_to: Int = 0 }

internal spec fn standard_of(rate: FrameRate) -> Standard {
  match rate {
    :fps_23_976 => Standard { frames: 24_000, seconds: 1001, last_number: 23 }
    :fps_24 => Standard { frames: 24, seconds: 1, last_number: 23 }
    :fps_25 => Standard { frames: 25, seconds: 1, last_number: 24 }
    :fps_29_97 => Standard { frames: 30_000, seconds: 1001, last_number: 29 }
    :fps_29_97_drop => Standard { frames: 30_000, seconds: 1001, last_number: 29, skips_to: 2 }
    :fps_30 => Standard { frames: 30, seconds: 1, last_number: 29 }
    :fps_48 => Standard { frames: 48, seconds: 1, last_number: 47 }
    :fps_50 => Standard { frames: 50, seconds: 1, last_number: 49 }
    :fps_59_94 => Standard { frames: 60_000, seconds: 1001, last_number: 59 }
    :fps_59_94_drop => Standard { frames: 60_000, seconds: 1001, last_number: 59, skips_to: 4 }
    :fps_60 => Standard { frames: 60, seconds: 1, last_number: 59 }
  }
}

spec fn Standard.first_number(self, minutes: Int, seconds: Int) -> Int {
  if seconds == 0 and minutes is not (0 | 10 | 20 | 30 | 40 | 50) { @skips_to } else { 0 }
}

internal spec fn Standard.has(self, timecode: Timecode) -> Bool {
  Timecode { hours, minutes, seconds, frames } = timecode
  0 <= hours <= 23
    and 0 <= minutes <= 59
    and 0 <= seconds <= 59
    and @first_number(minutes, seconds) <= frames <= @last_number
}

// A timecode display that shows `shown` shows `next` one frame later.
internal spec fn Standard.ticks(self, shown: Timecode, next: Timecode) -> Bool {
  Timecode { hours, minutes, seconds, frames } = shown
  (next.hours, next.minutes, next.seconds, next.frames)
    == if frames < @last_number {
      (hours, minutes, seconds, frames + 1)
    } else if seconds < 59 {
      (hours, minutes, seconds + 1, 0)
    } else if minutes < 59 {
      (hours, minutes + 1, 0, @first_number(minutes + 1, 0))
    } else {
      (hours + 1, 0, 0, 0)
    }
}

// The position is where that many frames have played, rounded down to a microsecond.
internal spec fn Standard.has_played(self, count: Int, position: Duration) -> Bool {
  position.micros() * @frames <= count * @seconds * 1_000_000 < (position.micros() + 1) * @frames
}
