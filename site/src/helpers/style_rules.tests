// Reads layout rules as a browser of this width would, and expects each declaration to change
// something.
pub fn read_back(rules: Str, width: Int) -> Map<(Text, Text), Text> {
  var found = Map<(Text, Text), Text>(), selector = "", applies = true
  for indented in rules.lines() {
    line = indented.trim()
    if line.strip_prefix("@media (max-width: ")?.strip_suffix("px) \{")?.to_int() is some(edge) {
      applies = width <= edge
    } else if line.strip_suffix(" \{") is some(name) {
      selector = name
    } else if applies and line.cut_text(": ") is (property, some(value)) {
      expect found.get((selector, property)) != value
      found[(selector, property)] = value
    }
  }

  found
}
