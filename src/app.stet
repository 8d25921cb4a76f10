// What each key and each tick does. There are no ports here, so a test can play without a terminal.
import extra/tui { Key }
import ./evening { Evening }

pub data App { evening: Evening, has_quit: Bool = false }

pub fn App.press(edit self, key: Key) {
  match key {
    :left | :char('a' | 'h') => @evening.move_left()
    :right | :char('d' | 'l') => @evening.move_right()
    :char(' ') => @evening.pull_brake()
    :backspace | :char('x') => @evening.release_all()
    :enter => @evening.send()
    :char('q') => @has_quit = true
    else => {}
  }
}

pub fn App.tick(edit self) { @evening.tick() }
