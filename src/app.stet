// What each key and each tick does. There are no ports here, so a test can play without a terminal.
import extra/tui { Key }
import ./row { Row }

pub data App { row: Row, has_quit: Bool = false }

pub fn App.press(edit self, key: Key) {
  match key {
    :left | :char('a' | 'h') => @row.move_left()
    :right | :char('d' | 'l') => @row.move_right()
    :char(' ') => @row.pull_brake()
    :char('q') => @has_quit = true
    else => {}
  }
}

pub fn App.tick(edit self) { @row.tick() }
