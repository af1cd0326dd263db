test FrameRate.parse {
  :fps_25, "00:00:00:00"         => 0s
  :fps_25, "01:00:10:12"         => 3610.48s
  :fps_25, "1:0:10:12"           => 3610.48s
  :fps_24, "00:00:00:01"         => 41_666us
  :fps_60, "23:59:59:30"         => 86_399.5s
  :fps_23_976, "01:00:00:00"     => 3603.6s
  :fps_29_97, "01:00:00:00"      => 3603.6s
  :fps_29_97_drop, "00:01:00;02" => 60.06s
  :fps_29_97_drop, "01:00:00;00" => 3599.9964s
  :fps_29_97_drop, "01:00:00:00" => 3599.9964s
  :fps_59_94_drop, "01;00;00;00" => 3599.9964s
}

test "text that isn't four numbers is refused" {
  text = each("", "10", "00:00:10", "00:00:10.5", "0:0:0:0:0", "0::0:0", "0:0:0:-1", "0:0:0:1x")
  expect FrameRate.fps_25.parse(text) fails :malformed
}

test "a frame that the rate doesn't have is refused" {
  text =
    each("24:00:00;00", "00:60:00;00", "00:00:60;00", "00:00:00;30", "00:01:00;00", "00:09:00;01")
  expect FrameRate.fps_29_97_drop.parse(text) fails :no_such_frame
}

test "drop-frame text is refused at a rate that doesn't drop" {
  rate = each(FrameRate.fps_29_97, :fps_25, :fps_30)
  expect rate.parse(each("01:00:00;00", "01;00:00:00")) fails :drop_frame_at_wrong_rate
}

test "the wrong rate is reported before a missing frame, but malformed text stays malformed" {
  expect FrameRate.fps_25.parse("01:00:00;25") fails :drop_frame_at_wrong_rate
  expect FrameRate.fps_25.parse(each("01:00;00", "01:00:00;xx", "01:00:00:00;")) fails :malformed
}

expect "{BadTimecode.drop_frame_at_wrong_rate}"
  == "the timecode is drop-frame, and this frame rate isn't"

test "a huge number is refused" {
  expect FrameRate.fps_25.parse("9223372036854775807:00:00:00") fails :no_such_frame
  expect FrameRate.fps_25.parse("18446744073709551615:00:00:00") fails :malformed
}

test "the frames of the first eleven minutes are evenly spaced, with no gap where some are dropped" {
  rate = each(FrameRate.all)
  frame_micros = (if rate.is_ntsc { 1_001_000 } else { 1_000_000 }) / rate.frames
  var previous: Duration? = none
  for second in 0..11 * 60 {
    for frames in 0..60 {
      timecode = Timecode { hours: 0, minutes: second / 60, seconds: second % 60, frames }
      position = rate.position_of(timecode) catch _ { continue }
      if previous is some(before) { expect 0 <= (position - before).micros() - frame_micros <= 1 }
      previous = position
    }
  }

  expect previous is some(last) and last > 659s
}

// These were worked out by hand from each rate's name, and not from the table that they check.
table landmarks(rate: FrameRate) -> Landmarks {
  :fps_23_976     => Landmarks { last_frame: 23, second_frame: 41_708us, hour: 3603.6s }
  :fps_24         => Landmarks { last_frame: 23, second_frame: 41_666us, hour: 3600s }
  :fps_25         => Landmarks { last_frame: 24, second_frame: 40_000us, hour: 3600s }
  :fps_29_97      => Landmarks { last_frame: 29, second_frame: 33_366us, hour: 3603.6s }
  :fps_29_97_drop => Landmarks { last_frame: 29, second_frame: 33_366us, hour: 3599.9964s }
  :fps_30         => Landmarks { last_frame: 29, second_frame: 33_333us, hour: 3600s }
  :fps_48         => Landmarks { last_frame: 47, second_frame: 20_833us, hour: 3600s }
  :fps_50         => Landmarks { last_frame: 49, second_frame: 20_000us, hour: 3600s }
  :fps_59_94      => Landmarks { last_frame: 59, second_frame: 16_683us, hour: 3603.6s }
  :fps_59_94_drop => Landmarks { last_frame: 59, second_frame: 16_683us, hour: 3599.9964s }
  :fps_60         => Landmarks { last_frame: 59, second_frame: 16_666us, hour: 3600s }
}

// The highest frame number, and the positions of 00:00:00:01 and 01:00:00:00.
data Landmarks { last_frame: Int, second_frame: Duration, hour: Duration }

test "each rate has the frames and the speed that its name says" {
  rate = each(FrameRate.all)
  Landmarks { last_frame, second_frame, hour } = landmarks(rate)
  expect rate.parse("00:00:00:{last_frame}") succeeds
  expect rate.parse("00:00:00:{last_frame + 1}") fails :no_such_frame
  expect rate.parse("00:00:00:01") == second_frame
  expect rate.parse("01:00:00:00") == hour
}

// A field that's in range, or a little over it.
type Hours = Int where 0 <= it <= 25
type Field = Int where 0 <= it <= 61

test "text is read as the timecode that it spells" (
  rate: FrameRate,
  hours: Hours,
  minutes: Field,
  seconds: Field,
  frames: Field,
  semicolons: [Bool; 3],
) {
  var text = hours.zero_pad(2)
  for index, field in [minutes, seconds, frames] {
    text.add("{if semicolons[index] { ";" } else { ":" }}{field.zero_pad(2)}")
  }

  if semicolons.has(true) and rate is not (:fps_29_97_drop | :fps_59_94_drop) {
    expect rate.parse(text) fails :drop_frame_at_wrong_rate
    return
  }

  position = rate.position_of(Timecode { hours, minutes, seconds, frames }) catch _ {
    expect rate.parse(text) fails :no_such_frame
    return
  }

  expect rate.parse(text) == position
}
