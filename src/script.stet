// Reads the scripts that drive the simulation. README.md describes their language.
import ./batches { Count }
import ./edits { Edit, Operation, Target }
import ./gestures { Person, Point }
import ./network { Conditions, Delay, Loss, Percent }

pub data Script { people: List<Text>, lines: List<Line> }

// `text` is the line without its comment or extra spaces.
pub data Line { text: Text, command: Command }

pub type Command =
  | act(Person, Request)
  | crash(Person)
  | restart(Person)
  | split(List<Person>)
  | heal
  | network(Conditions)
  | seed(Int)
  | wait(Size)
  | settle
  | show

// A plain undo has a count of 1, and a history with no shape is the whole of it.
pub type Request =
  | gesture(Edit, words: Text)
  | undo_latest(Count)
  | redo_latest
  | undo(GestureName)
  | redo(GestureName)
  | history(Text?)

// A name such as ann#3, whose gesture may not have been made.
pub data GestureName { author: Person, number: Int }

pub table Problem  | message: Str {
  no_people        | "a script begins with its people, as in `people ann bo`"
  repeated_person  | "two people have the same name"
  unknown_person   | "that name isn't among the people"
  unprintable      | "the line has a control character"
  bad_command      | "expected `NAME: GESTURE`, `crash NAME`, `restart NAME`, `split NAME...`, `heal`, `network ...`, `seed N`, `wait TICKS`, `settle` or `show`"
  bad_gesture      | "expected `add SHAPE at X Y COLOR`, `move TARGET... by X Y`, `color TARGET... COLOR`, `group TARGET... as @GROUP`, `ungroup TARGET...`, `delete TARGET...`, `undo [COUNT]`, `undo NAME#N`, `redo [NAME#N]` or `history [SHAPE]`"
  bad_gesture_name | "a gesture's name is a person's, then # and a number from 1 up, as in `ann#3`"
  bad_count        | "an undo's count is a number from 1 up"
  bad_name         | "a group's name is @ and a word, and a shape's name can't begin with @"
  bad_number       | "expected a whole number that fits in 64 bits"
  bad_wait         | "expected a number of ticks from 0 to 2^56, and no more than that in all"
  bad_network      | "expected any of `loss 0..99`, `repeat 0..100` and `delay 1..4294967295`"
}

pub data Mistake { line_number: Int, problem: Problem }

pub fn parse(source: Str) -> Script {
  var people = List<Text>(), lines = List<Line>(), waited = 0
  for index, line in source.lines() {
    words = line.cut_text("//").0.words().list()
    if words.is_empty() { continue }

    {
      if words.any(word => word.chars.any(c => c.is_unsafe_to_print())) { fail Problem.unprintable }
      if people.is_empty() {
        people = parse_people(words)
      } else {
        command = parse_command(words, people)

        // This keeps the waits from overflowing the network's clock.
        if command is :wait(ticks) { waited = Size.of(waited + ticks) else fail Problem.bad_wait }
        lines.push(Line { text: words.join(" "), command })
      }
    } catch problem {
      fail Mistake { line_number: index + 1, problem }
    }
  }

  if people.is_empty() { fail Mistake { line_number: 1, problem: :no_people } }
  Script { people, lines }
}

fn parse_people(words: [Str]) -> List<Text> {
  ["people", _, ..] = words else fail Problem.no_people
  people: List<Text> = words[1..].map(name => "{name}")
  if Set.of(people).size < people.size { fail Problem.repeated_person }
  people
}

pub fn parse_command(words: [Str], people: [Text]) -> Command {
  if words.first()?.strip_suffix(":") is some(name) {
    return :act(person(name, people), parse_request(words[1..], people))
  }

  match words {
    ["crash", name] => :crash(person(name, people))
    ["restart", name] => :restart(person(name, people))
    ["split", _, ..] => :split(words[1..].map(name => person(name, people)))
    ["heal"] => :heal
    ["network", ..] => :network(parse_conditions(words[1..]))
    ["seed", seed] => :seed(number(seed))
    ["wait", ticks] => :wait(Size.of(number(ticks)) else fail Problem.bad_wait)
    ["settle"] => :settle
    ["show"] => :show
    else => fail Problem.bad_command
  }
}

fn parse_request(words: [Str], people: [Text]) -> Request {
  match words {
    ["undo"] => :undo_latest(1)
    ["redo"] => :redo_latest
    ["undo", count] if is_numeral(count) => {
      :undo_latest(Count.of(number(count)) else fail Problem.bad_count)
    }
    ["undo", name] => :undo(gesture_name(name, people))
    ["redo", name] => :redo(gesture_name(name, people))
    ["history"] => :history(none)
    ["history", name] => :history(shape_name(name))
    else => :gesture(parse_edit(words), words.join(" "))
  }
}

fn parse_edit(words: [Str]) -> Edit {
  match words {
    ["add", name, "at", x, y, color] => :add(shape_name(name), point(x, y), color)
    ["move", _, .., "by", x, y] => change(words[1..words.size - 3], :move_by(point(x, y)))
    ["color", _, .., color] => change(words[1..words.size - 1], :color(color))
    ["group", _, .., "as", name] => {
      :group(group) = target(name) else fail Problem.bad_name
      change(words[1..words.size - 2], :group(group))
    }
    ["ungroup", _, ..] => change(words[1..], :ungroup)
    ["delete", _, ..] => change(words[1..], :delete)
    else => fail Problem.bad_gesture
  }
}

// A condition that isn't named goes back to that of a perfect network.
fn parse_conditions(words: [Str]) -> Conditions {
  var conditions = Conditions {}
  for pair in words.chunks(2) {
    match pair {
      ["loss", n] => conditions.loss = Loss.of(number(n)) else fail Problem.bad_network
      ["repeat", n] => conditions.repeat = Percent.of(number(n)) else fail Problem.bad_network
      ["delay", n] => conditions.delay = Delay.of(number(n)) else fail Problem.bad_network
      else => fail Problem.bad_network
    }
  }

  conditions
}

fn change(targets: [Str], take operation: Operation) -> Edit {
  :change(targets.map(word => target(word)), operation)
}

fn target(word: Str) -> Target {
  group = word.strip_prefix("@") else return :shape(word)
  if group.is_empty() { fail Problem.bad_name }
  :group(group)
}

fn shape_name(word: Str) -> Text {
  :shape(shape) = target(word) else fail Problem.bad_name
  shape
}

fn person(name: Str, people: [Text]) -> Person {
  people.find_where(each => each == name) else fail Problem.unknown_person
}

// A person's name may have a # of its own.
fn gesture_name(word: Str, people: [Text]) -> GestureName {
  (author, some(digits)) = word.cut_last('#') else fail Problem.bad_gesture_name
  name = GestureName { author: person(author, people), number: number(digits) }
  if name.number < 1 { fail Problem.bad_gesture_name }
  name
}

// Whether the word is meant as a number, even if it's too large to be one.
fn is_numeral(word: Str) -> Bool { word.bytes.all(c => c is '0'..='9' | '+' | '-') }

fn point(x: Str, y: Str) -> Point { Point { x: number(x), y: number(y) } }

fn number(word: Str) -> Int { word.to_int() else fail Problem.bad_number }
