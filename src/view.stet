// What the screen shows.
import extra/tui { Frame, Style }
import ./app { App }

pub fn draw(state: App, size: (Int, Int)) -> Frame {
  var frame = Frame(size)
  for column, flap in state.row.flaps {
    frame.put(column * 2, 0, "{Char(flap.letter)}", Style { reverse: flap.is_stopped })
  }

  frame.put(state.row.brake * 2, 1, "▲", Style {})
  frame
}
