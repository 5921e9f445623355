// Calls the app's older Python filler, legacy/filler.py. old_filler.py answers the port.
import glue

pub port OldFiller {
  // Fails with any exception that the filler raises, or if it returns anything but text.
  fill(template: Str, values: Map<Text, Text>) readonly -> Text fails glue.LibraryError
}
