// The forms that a poem can take.

// Each line has a train. A scheme has a letter for each line, and the last verse may be short.
pub table Form | line_count: Size | verse_size: Size | scheme: Str {
  free         | 12               | 4                | ""
  limerick     | 5                | 5                | "AABBA"
  ballad       | 12               | 4                | "ABABCDCDEFEF"
  terza        | 11               | 3                | "ABABCBCDCDD"
  sonnet       | 14               | 4                | "ABABCDCDEFEFGG"
}

pub const max_lines = 14

// The first line of the verse that this line is in.
pub fn Form.verse_start(self, line: Size) -> Size { line - line % @verse_size }

// Free verse has no letters, and neither has a line past the form's last.
pub fn Form.letter(self, line: Int) -> u8? { @scheme.get(line) }

// What keeping the form earns.
pub fn Form.bonus(self) -> Int { 10 * @line_count }

// The scheme with a space between its verses, as in "ABA BCB CDC DD".
pub fn Form.verses(self) -> Text {
  @scheme.bytes.chunks(@verse_size).map(verse => verse.utf8_lossy()).join(" ")
}

// These stop at the ends of the table.
pub fn Form.previous(self) -> Form { Form.all.get(Int(self) - 1) else self }
pub fn Form.next(self) -> Form { Form.all.get(Int(self) + 1) else self }
