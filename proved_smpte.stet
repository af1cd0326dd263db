// Proves that each frame rate has just the frames of its standard, in order and at their exact
// positions. This file is only here for its proofs, and users can't import it.

import ./smpte { FrameRate, Timecode }
import ./smpte_standard { standard_of }

// A later timecode is a later position, so converting never reorders cues or makes two of them tie.
pub proof fn timecodes_keep_their_order(rate: FrameRate, a: Timecode, b: Timecode) {
  require (a.hours, a.minutes, a.seconds, a.frames) < (b.hours, b.minutes, b.seconds, b.frames)

  claim if rate.position_of(a) returns earlier and rate.position_of(b) returns later {
    earlier < later
  }
}

// A rate accepts the timecodes that its standard has, and no others.
pub proof fn rates_have_their_frames(rate: FrameRate, timecode: Timecode) {
  claim (rate.position_of(timecode) succeeds) == standard_of(rate).has(timecode)
}

// Text with the drop-frame mark anywhere in it only has a position at a rate that drops frames.
pub proof fn drop_frame_text_needs_its_rate(rate: FrameRate, text: Str) {
  claim if text.has(';') and rate.parse(text) succeeds { standard_of(rate).skips_to > 0 }
}

// The day starts at 0, and each tick of the display is one more frame played. So every frame is at
// its exact position, with no drift.
pub proof fn frames_keep_time(rate: FrameRate, shown: Timecode, next: Timecode, count: Int) {
  spec standard = standard_of(rate)

  require standard.ticks(shown, next)

  claim rate.position_of(Timecode { hours: 0, minutes: 0, seconds: 0, frames: 0 }) == 0s
  claim if rate.position_of(shown) returns earlier and rate.position_of(next) returns later {
    if standard.has_played(count, earlier) { standard.has_played(count + 1, later) }
  }
}
