// Times as the records and the calendar write them.
import time
import zone { Zone }

// Reads an ISO 8601 date and time. One that has no offset is in the zone `local`. Near a clock
// change it takes the earlier offset, as a camera that nobody has reset would.
pub fn parse(text: Str, local: Zone) -> Moment? {
  if not text.contains(":") { return none }  // A date alone would be taken for midnight.
  parsed = try zone.parse_iso8601(text)
  match parsed.moment_in(local) {
    :unique(moment) | :ambiguous(moment, _) | :skipped(_, moment) => moment
  }
}

pub fn format(moment: Moment, local: Zone) -> Text { local.format("%Y-%m-%d %H:%M:%S", moment) }

// Describes a zone by its offsets in winter and summer. They're those of a past year, which updates
// to the zone's rules leave alone.
pub fn offsets(local: Zone) -> Text {
  ["2026-01-15T00:00:00Z", "2026-07-15T00:00:00Z"]
    .map(text => local.format("%z", time.parse(text) else panic("that's a time")))
    .join(" ")
}
