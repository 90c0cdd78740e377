// Makes up scripts in which people work on a few shapes at once, over a bad network.
import random { Rng }
import ./cluster { Cluster }
import ./script
import ./session

// Memory grows with the square of this, and runs out well before the top of the range.
pub type Headcount = Int where 1 <= it <= 0xffff

const first_names: List<Text> = ["ann", "bo", "cy", "di", "ed", "flo"]

// There are only a few of each, so that people's gestures often collide.
const shapes: List<Text> = ["arrow", "box", "cloud", "dot", "note", "star"]
const groups: List<Text> = ["@left", "@right"]
const colors: List<Text> = ["red", "orange", "green", "teal", "blue", "purple"]

// The script shares out some shapes, takes `steps` random steps, and then ends every fault and
// settles. It's run while it's made up, so that commands which would be refused can be left out.
pub fn script_text(seed: Int, headcount: Headcount, steps: Size) -> Text {
  people = List.filled_by(headcount, index => person_name(index))
  cluster = Cluster(headcount, answering: :in_full)
  var draft = Draft { people, cluster, text: "people {people.join(" ")}\n" }
  var rng = random.stream(seed, 1), taken = 0
  _ = draft.try_line("seed {seed}")
  _ = draft.try_line("network loss 25 repeat 10 delay 4")
  for shape in shapes {
    _ = draft.try_line("{pick(edit rng, people)}: {any_add(edit rng, shape)}")
  }

  _ = draft.try_line("settle")

  while taken < steps {
    if draft.try_line(any_line(edit rng, people, draft.cluster.network.is_split())) { taken += 1 }
  }

  for name in people { _ = draft.try_line("restart {name}") }
  if draft.cluster.network.is_split() { _ = draft.try_line("heal") }
  _ = draft.try_line("settle")
  draft.text
}

fn person_name(index: Size) -> Text {
  if index < first_names.size { first_names[index] } else { "guest{index + 1}" }
}

type Draft { people: List<Text>, cluster: Cluster, text: Text }

// Adds the line, unless it's refused.
fn Draft.try_line(edit self, line: Str) -> Bool {
  command = script.parse_command(line.words().list(), @people) catch _ {
    panic("a made-up line is well formed")
  }

  if session.execute(edit @cluster, command) is :refused(_) { return false }
  @text.add("{line}\n")
  true
}

fn any_line(edit rng: Rng, people: [Text], is_split: Bool) -> Text {
  name = pick(edit rng, people)
  match rng.below(100) {
    0..=1 => "crash {name}"
    2..=11 => "restart {name}"
    12..=13 => "split {name}"
    14..=19 if is_split => "heal"
    14..=25 => "wait {1 + rng.below(6)}"
    26..=39 => "{name}: undo"
    40..=51 => "{name}: redo"
    else => "{name}: {any_gesture(edit rng)}"
  }
}

fn any_gesture(edit rng: Rng) -> Text {
  count = 1 + rng.below(3)
  targets = if rng.below(4) == 0 {
    pick(edit rng, groups)
  } else {
    rng.sample(shapes, count).join(" ")
  }

  match rng.below(20) {
    0..=3 => any_add(edit rng, pick(edit rng, shapes))
    4..=8 => "move {targets} by {rng.between(-9, 9)} {rng.between(-9, 9)}"
    9..=13 => "color {targets} {pick(edit rng, colors)}"
    14..=17 => "group {targets} as {pick(edit rng, groups)}"
    18 => "ungroup {targets}"
    else => "delete {targets}"
  }
}

fn any_add(edit rng: Rng, shape: Str) -> Text {
  "add {shape} at {rng.below(100)} {rng.below(100)} {pick(edit rng, colors)}"
}

fn pick(edit rng: Rng, words: [Text]) -> Text { words[rng.below(words.size)] }
