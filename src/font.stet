// The large letters on the flaps, five columns wide and three rows high.
import ./row { Letter }

pub table glyph(letter: Letter) -> [Str; 3] {
  'a' => ["▄▀▀▀▄", "█▀▀▀█", "▀   ▀"]
  'b' => ["█▀▀▀▄", "█▀▀▀▄", "▀▀▀▀ "]
  'c' => ["▄▀▀▀▀", "█    ", " ▀▀▀▀"]
  'd' => ["█▀▀▀▄", "█   █", "▀▀▀▀ "]
  'e' => ["█▀▀▀▀", "█▀▀▀ ", "▀▀▀▀▀"]
  'f' => ["█▀▀▀▀", "█▀▀▀ ", "▀    "]
  'g' => ["▄▀▀▀▀", "█  ▀█", " ▀▀▀▀"]
  'h' => ["█   █", "█▀▀▀█", "▀   ▀"]
  'i' => [" ▀█▀ ", "  █  ", " ▀▀▀ "]
  'j' => ["    █", "▄   █", " ▀▀▀ "]
  'k' => ["█  ▄▀", "█▀▀▄ ", "▀   ▀"]
  'l' => ["█    ", "█    ", "▀▀▀▀▀"]
  'm' => ["█▄ ▄█", "█ ▀ █", "▀   ▀"]
  'n' => ["█▄  █", "█ ▀▄█", "▀   ▀"]
  'o' => ["▄▀▀▀▄", "█   █", " ▀▀▀ "]
  'p' => ["█▀▀▀▄", "█▀▀▀ ", "▀    "]
  'q' => ["▄▀▀▀▄", "█ ▀▄▀", " ▀▀ ▀"]
  'r' => ["█▀▀▀▄", "█▀▀█ ", "▀   ▀"]
  's' => ["▄▀▀▀▀", " ▀▀▀▄", "▀▀▀▀ "]
  't' => ["▀▀█▀▀", "  █  ", "  ▀  "]
  'u' => ["█   █", "█   █", " ▀▀▀ "]
  'v' => ["█   █", "▀▄ ▄▀", "  ▀  "]
  'w' => ["█   █", "█▄▀▄█", "▀   ▀"]
  'x' => ["▀▄ ▄▀", " ▄▀▄ ", "▀   ▀"]
  'y' => ["▀▄ ▄▀", "  █  ", "  ▀  "]
  'z' => ["▀▀▀█▀", " ▄▀  ", "▀▀▀▀▀"]
}
