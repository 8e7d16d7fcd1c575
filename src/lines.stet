// The layout that the regatta file and the logs share.

pub data Line { number: Int, words: List<Text> }

// Returns the lines that have any words. A # begins a comment. Commas count as spaces, so that rows
// can come straight from a spreadsheet.
pub fn split(text: Str) -> List<Line> {
  var found = List<Line>()
  for index, line in text.trim_prefix("\u{feff}")
      .replace("\r\n", "\n")
      .replace("\r", "\n")
      .lines() {
    (content, _) = line.cut('#')
    words: List<Text> = content.replace(",", " ").words().map(word => copy word)
    if not words.is_empty() { found.push(Line { number: index + 1, words }) }
  }

  found
}

expect split("\u{feff}a,b\r\n\n # c\r d\te # f")
  == [Line { number: 1, words: ["a", "b"] }, Line { number: 4, words: ["d", "e"] }]
