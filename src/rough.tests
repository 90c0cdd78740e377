// Draws the lines of random sessions.
import random { Rng }
import ./helpers { request_in }
import ./script { Request }

pub table Weather | conditions: Str {
  perfect         | ""
  slow            | "repeat 50 delay 12"
  lossy           | "loss 40 repeat 20 delay 3"
  dreadful        | "loss 85 repeat 50 delay 6"
}

// A random session begins with these lines.
pub fn opening(seed: Int, weather: Weather) -> List<Text> {
  ["seed {seed}", "network {weather.conditions}"]
}

// These lines end every fault, and settle.
pub fn ending(people: [Text]) -> List<Text> {
  people.map(name => "restart {name}") + ["heal", "settle"]
}

// An invented script leaves out whatever the program refuses, starts with shapes that everyone has,
// and settles only when nothing is wrong. A session of these requests does none of that.
const rough_requests: List<Text> = [
  "add box at 0 0 red",
  "add box at 9223372036854775807 1 teal",
  "add dot at -1 2 blue",
  "move box by 1 0",
  "move dot box by -1 -9223372036854775807",
  "move @pair dot by 0 3",
  "color box green",
  "color @pair pink",
  "group box dot as @pair",
  "group box as @solo",
  "ungroup @pair",
  "delete box",
  "delete @pair",
  "undo",
  "undo",
  "undo",
  "undo",
  "redo",
  "redo",
]

pub fn rough_request(edit rng: Rng) -> Request {
  request_in(rough_requests[rng.below(rough_requests.size)])
}

pub fn rough_line(edit rng: Rng, people: [Text]) -> Text {
  (name, other) = (people[rng.below(people.size)], people[rng.below(people.size)])
  match rng.below(32) {
    0 => "crash {name}"
    1..=2 => "restart {name}"
    3 => "split {name} {other}"
    4 => "heal"
    5..=6 => "wait {1 + rng.below(3)}"
    7 => "settle"
    else => "{name}: {rough_requests[rng.below(rough_requests.size)]}"
  }
}
