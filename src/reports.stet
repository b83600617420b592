// What a reader is told.
import time

// Times are shown in UTC, to the second.
pub fn show_time(moment: Moment) -> Text { time.Timestamp.of(moment).format_fixed(0) }
