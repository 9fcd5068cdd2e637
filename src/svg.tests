// Puts back the quotes and apostrophes that the SVG escapes, for comparing its text with a
// report's.
pub fn with_plain_quotes(source: Str) -> Text {
  source.replace("&#39;", "'").replace("&quot;", "\"")
}
