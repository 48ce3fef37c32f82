// Times as the records and the calendar write them.
import zone { Zone }

// Reads an ISO 8601 date and time. One that has no offset is in the zone `local`. Near a clock
// change it takes the earlier offset, as a camera that nobody has reset would.
pub fn parse(text: Str, local: Zone) -> Moment? {
  if not text.contains(":") { return none }  // A date alone would be taken for midnight.
  parsed = try zone.parse_iso8601(text)
  match parsed.moment_in(local) {
    :unique(moment) | :ambiguous(moment, _) | :skipped(_, moment) => moment
  }
}

pub fn format(moment: Moment, local: Zone) -> Text { local.format("%Y-%m-%d %H:%M:%S", moment) }
