// The evening's trains: how long each takes to come, and how it's announced.
import random
import ./forms { Form }

pub fn ticks_for(train: Size) -> Int {
  // At the usual 25 ms a tick, the first train takes 45 seconds, and each later one 1.5 less.
  claim 25 * result == 45_000 - 1_500 * train

  1800 - 60 * train
}

// The signal turns red when a train is this close.
pub const warning_ticks = 280

const openings: List<Text> = [
  "The next train calls at",
  "Change here for",
  "All stations to",
  "Delayed on account of",
  "We apologize for the",
  "Please mind the",
  "Do not leave behind your",
  "Lost property has one",
  "Stand well back from the",
  "This is the last call for",
  "The waiting room dreams of",
  "A ticket, one way, to",
  "Someone is waving at the",
  "The night mail carries",
  "Beyond the signals,",
  "The dining car is out of",
  "Please have ready your",
  "The rails are humming",
  "No smoking, and no",
  "Running late, by way of",
  "In the quiet car, only",
  "The guard is whistling",
  "Through the window,",
  "Under the clock I wait for",
  "The tunnel swallows the",
]

pub const last_announcement = "This service terminates at"

// Returns enough announcements for every train but the last, in any form, with no two alike.
pub fn announcements(edit rng: random.Rng) -> List<Text> {
  claim result.size == forms.max_lines - 1

  // Those that free verse doesn't need are drawn from a copy, so that they change no seed's
  // evening.
  first = rng.sample(openings, Form.free.line_count - 1)
  unused = openings.filter(opening => not first.has(opening))
  proof few_are_left_out(openings, first)
  var spare = copy rng
  first + spare.sample(unused, forms.max_lines - Form.free.line_count)
}

proof fn few_are_left_out(all: [Text], used: [Text]) {
  require all.all_distinct(text => text)
  claim all.filter(text => not used.has(text)).size >= all.size - used.size

  pigeonhole(all.filter(text => used.has(text)), text => text, used)
}
