test "whatever is flagged, in any setting, can be read again in a flag" (
  before: Text,
  after: Text,
) {
  setting = each(Setting.all)
  for word in listed.keys() + ["42.5"] {
    for text in ["{before}{word}{after}", "{before} 5 {word.upper_ascii()} {after}"] {
      for found in words_in(text, setting) {
        expect (found, can_be_flagged(found)) == (found, true)
      }
    }
  }
}
