// Turns SMPTE timecode, such as 01:00:10:12, into the positions that cues and players use.

pub module

must not panic

// `frames` is how many are numbered in a second. An NTSC rate plays them 1000/1001 as fast, and a
// drop-frame rate makes up for that by leaving out the first few numbers of nine minutes in ten.
pub table FrameRate | frames: Int | is_ntsc: Bool | dropped: Int {
  fps_23_976        | 24          | true          | 0
  fps_24            | 24          | false         | 0
  fps_25            | 25          | false         | 0
  fps_29_97         | 30          | true          | 0
  fps_29_97_drop    | 30          | true          | 2
  fps_30            | 30          | false         | 0
  fps_48            | 48          | false         | 0
  fps_50            | 50          | false         | 0
  fps_59_94         | 60          | true          | 0
  fps_59_94_drop    | 60          | true          | 4
  fps_60            | 60          | false         | 0
}

pub data Timecode { hours: Int, minutes: Int, seconds: Int, frames: Int }

pub type BadTimecode = malformed | no_such_frame | drop_frame_at_wrong_rate

BadTimecode is Shown {
  fn text(self) -> Text {
    match self {
      :malformed => "a timecode is written as HH:MM:SS:FF"
      :no_such_frame => "no frame has that timecode at this frame rate"
      :drop_frame_at_wrong_rate => "the timecode is drop-frame, and this frame rate isn't"
    }
  }
}

// Returns how long after 00:00:00:00 a frame starts, rounded down to a microsecond.
pub fn FrameRate.position_of(self, timecode: Timecode) -> Duration fails BadTimecode {
  claim succeeds == @has_frame(timecode)

  if not @has_frame(timecode) { fail :no_such_frame }
  minutes = timecode.hours * 60 + timecode.minutes
  numbered = (minutes * 60 + timecode.seconds) * @frames + timecode.frames
  played = numbered - @dropped * (minutes - minutes / 10)
  micros_per_second = if @is_ntsc { 1_001_000 } else { 1_000_000 }
  played * micros_per_second / @frames * 1us
}

// Like `position_of`, for text such as "01:00:10:12". A semicolon in place of any colon marks the
// text as drop-frame. A drop-frame rate takes either, and any other rate refuses the semicolon.
pub fn FrameRate.parse(self, text: Str) -> Duration fails BadTimecode {
  [hours, minutes, seconds, frames] = text.split_in(ascii_set(":;")).list() else fail :malformed
  timecode = Timecode {
    hours: number(hours),
    minutes: number(minutes),
    seconds: number(seconds),
    frames: number(frames),
  }

  // At the wrong rate, the position would be 3.6 s out in each hour.
  if @dropped == 0 and text.has(';') { fail :drop_frame_at_wrong_rate }
  @position_of(timecode)
}

fn number(digits: Str) -> Int { digits.parse_digits(10) else fail BadTimecode.malformed }

fn FrameRate.has_frame(self, timecode: Timecode) -> Bool {
  Timecode { hours, minutes, seconds, frames } = timecode
  first = if seconds == 0 and minutes % 10 != 0 { @dropped } else { 0 }
  0 <= hours < 24 and 0 <= minutes < 60 and 0 <= seconds < 60 and first <= frames < @frames
}
