// Helps a test to read a report.

// Its lines, with one space between words.
pub fn rows(written: Str) -> List<Text> {
  written.lines().map(line => line.words().list().join(" "))
}
