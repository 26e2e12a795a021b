// Days and times in the zone that the user chose.
import time
import zone { Zone }

// Beyond these years, `zone` gives the nearest date that it can, and not the right one.
pub fn is_writable(zone: Zone, moment: Moment) -> Bool {
  on_clock = moment + 1s * zone.offset_at(moment).seconds
  time.min_millis <= on_clock.ms() <= time.max_millis
}

// As in 2026-07-14T17:00:00-07:00.
pub fn text(zone: Zone, moment: Moment) -> Text {
  offset = zone.offset_at(moment)
  written = offset.format("%FT%T%.f%:z", moment)

  // Some old offsets aren't whole minutes. Without their seconds, this would be another time.
  seconds = offset.seconds.abs() % 60
  if seconds == 0 { written } else { "{written}:{seconds.zero_pad(2)}" }
}
