// Records what happens on stage, and when by the play's clock.

pub shared port Diary = Entries { note, take_log, set_clock, now }

pub data Entries { log: List<Text> = [], zero: MonotonicTime = MonotonicTime.distant_past() }

fn Entries.note(edit self, event: Str) { @log.push("{event} ({@now()})") }
fn Entries.take_log(edit self) -> Text { replace(edit @log, []).join(", ") }
fn Entries.set_clock(edit self, time: Duration) { @zero = Clock.monotonic() - time }
fn Entries.now(self) -> Duration { Clock.monotonic() - @zero }
