// What the screen shows.
import extra/tui { Frame, Style }
import ./app { App }

pub fn draw(state: App, size: (Int, Int)) -> Frame {
  var frame = Frame(size)
  for column, flap in state.evening.row.flaps {
    color: tui.Color = if state.evening.useful.has(column, flap.letter) { :green } else { :usual }
    frame.put(column * 2, 0, "{Char(flap.letter)}", Style { color, reverse: flap.is_stopped })
  }

  frame.put(state.evening.row.brake * 2, 1, "▲", Style {})
  for at, line in state.evening.poem.lines { frame.put(0, 3 + at, line.text(), Style {}) }
  frame
}
