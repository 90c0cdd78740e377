// A slow, plain whiteboard to test the real one against, written from SPEC.md and NOTES.md. It
// shares only the types of requests with the program. It has no network: it's told how many of each
// person's actions have arrived, and paints their gestures on an empty board from first to last.
import ./edits { Edit, Target }
import ./script { Request }

// Each value is kept as the text that a board shows. `seen` is the `adds` of its author's board.
data Gesture {
  time: Int,
  author: Int,
  name: Text,
  words: Text,
  verb: Text,
  sets: List<(Text, Text, Text)>,
  seen: Map<Text, Int>,
}

data Cell { value: Text, by: Text }

// `adds` has the index in `gestures` of the add that each shape comes from.
data Board {
  present: Set<Text> = Set(),
  deleted_by: Map<Text, Text> = Map(),
  cells: Map<(Text, Text), Cell> = Map(),
  adds: Map<Text, Int> = Map(),
}

// What one person had done after some number of actions. Each Int is an index in `gestures`.
// `undos` has what each undo since their last new gesture took, less what has been redone.
data Stacks { made: List<Int> = [], standing: List<Int> = [], undos: List<List<Int>> = [] }

fn Stacks.next_undo(self) -> Int? { @made.last_where(at => @standing.has(at)) }

fn Stacks.next_redo(self) -> List<Int> {
  @undos.last_where(undo => undo.size > 0)?.sorted() else []
}

pub type Model {
  people: List<Text>,
  gestures: List<Gesture> = [],
  pasts: List<List<Stacks>>,
  // What had arrived when a person had taken this many actions and took the last of them.
  causes: Map<(Int, Int), List<Size>> = Map(),
}

pub fn Model.new(people: [Text]) -> Model { Model { people, pasts: people.map(_ => [Stacks {}]) } }

// Whether every action that has arrived came with all that its author had seen.
pub fn Model.has_all_causes(self, arrived: [Size]) -> Bool {
  every author, count in arrived { count == 0 or covers_all(arrived, @causes[(author, count)]) }
}

pub fn covers_all(arrived: [Size], needed: [Size]) -> Bool {
  every person, count in needed { arrived[person] >= count }
}

pub fn Model.action_counts(self) -> List<Size> { @pasts.map(past => Size(past.size - 1)) }

// Returns what the command reports, or none for a refusal that gives no gesture's name or count.
pub fn Model.act(edit self, person: Int, request: Request, arrived: [Size]) -> Text? {
  stacks = @present(person)
  match request {
    :undo_latest(count) => {
      standing = stacks.made.filter(at => stacks.standing.has(at)).reversed()
      if standing.is_empty() { return none }
      if standing.size < count { return " -> refused: only {standing.size} to undo" }
      @undo(person, standing[..count], arrived)
    }
    :redo_latest => {
      if stacks.next_redo().is_empty() { return none }
      @redo(person, stacks.next_redo(), arrived)
    }
    :undo(name) | :redo(name) => {
      is_undo = request is :undo(_)
      refused = " -> refused: {@people[name.author]}#{name.number}"
      if name.author != person { return "{refused} is someone else's" }
      subject = stacks.made.get(name.number - 1) else return "{refused} hasn't been made"
      if is_undo and not stacks.standing.has(subject) { return "{refused} is already undone" }
      if not is_undo and stacks.standing.has(subject) { return "{refused} isn't undone" }
      if is_undo { @undo(person, [subject], arrived) } else { @redo(person, [subject], arrived) }
    }
    :history(shape) => @history(person, shape, arrived)
    :gesture(wanted, words) => {
      (board, subject) = (@board(arrived), @gestures.size)
      (verb, sets) = try interpret(wanted, board)
      time = 1 + (@known(arrived).last().map(at => @gestures[at].time) else 0)
      name = "{@people[person]}#{stacks.made.size + 1}"
      @gestures.push(Gesture { time, author: person, name, words, verb, sets, seen: board.adds })
      next = Stacks { made: stacks.made + [subject], standing: stacks.standing + [subject] }
      @record(person, next, arrived)
      " -> {name}"
    }
  }
}

fn Model.present(self, person: Int) -> Stacks { @pasts[person][@pasts[person].size - 1] }

fn Model.record(edit self, person: Int, stacks: Stacks, arrived: [Size]) {
  @causes[(person, @pasts[person].size)] = copy arrived
  @pasts[person].push(stacks)
}

// Here and in `redo`, each gesture takes an action of its own.
fn Model.undo(edit self, person: Int, subjects: [Int], arrived: [Size]) -> Text {
  var stacks = @present(person)
  stacks.undos.push(copy subjects)
  for subject in subjects {
    stacks.standing.retain(at => at != subject)
    @record(person, stacks, arrived)
  }

  " -> undid {@names_of(subjects)}"
}

fn Model.redo(edit self, person: Int, subjects: [Int], arrived: [Size]) -> Text {
  var stacks = @present(person)
  for subject in subjects {
    stacks.standing.push(subject)
    for edit undo in stacks.undos { undo.retain(at => at != subject) }
    @record(person, stacks, arrived)
  }

  " -> redid {@names_of(subjects)}"
}

// Reads the history off the board, as someone who had both in front of them would.
fn Model.history(self, person: Int, only: Text?, arrived: [Size]) -> Text {
  (board, past) = (@board(arrived), @pasts[person][arrived[person]])
  names = @known(arrived).map(at => @gestures[at].name)
  var text = ""
  for at in past.made {
    gesture = @gestures[at]
    if only is some(shape) and not gesture.sets.any(set => set.0 == shape) { continue }

    named = gesture.sets.map(((shape, property, _)) => board.named(shape, property, names))
    (count, total) = (named.count(name => name == gesture.name), gesture.sets.size)
    covering = names.filter(name => name != gesture.name and named.has(name))
    text += "\n  {gesture.name} {gesture.words} -> " + match (past.standing.has(at), count) {
      (false, 0) => "undone"
      (false, _) => "undone, but shows {count} of {total}"
      (true, _) if count == total => "shows {count} of {total}"
      (true, _) => "shows {count} of {total}, covered by {covering.join(" ")}"
    }
  }

  if text.is_empty() { "\n  no gestures" } else { text }
}

// A delete's property is "". `names` has every gesture's, earliest first.
fn Board.named(self, shape: Text, property: Text, names: [Text]) -> Text? {
  if not @present.has(shape) { return @deleted_by.get(shape) }
  cells = ["position", "color", "group"]
    .filter(each => property == "" or each == property)
    .map(each => @cells[(shape, "{each}")].by.replace(", undone", ""))
  names.last_where(name => cells.has(name))
}

// Returns the lines that `show` prints, with one space between columns and no blank lines. A node
// that's down has none in place of what has arrived.
pub fn Model.show(self, nodes: [List<Size>?]) -> List<Text> {
  var lines = List<Text>(), boards = List<List<Text>>()
  for person, name in @people {
    if nodes[person] is some(arrived) {
      stacks = @present(person)
      (undo, redo) = (@name_of(stacks.next_undo()), @names_of(stacks.next_redo()))
      board = @lines(arrived)
      lines += ["{name}'s board (can undo {undo}, can redo {redo})"] + board
      boards.push(board)
    } else {
      lines.push("{name} is down")
    }
  }

  if boards.size >= 2 {
    all_agree = boards.all(board => board == boards[0])
    lines.push(if all_agree { "The boards agree." } else { "The boards differ." })
  }

  lines
}

fn Model.name_of(self, gesture: Int?) -> Text {
  if gesture is some(at) { @gestures[at].name } else { "nothing" }
}

fn Model.names_of(self, gestures: [Int]) -> Text {
  if gestures.is_empty() { "nothing" } else { gestures.map(at => @gestures[at].name).join(" ") }
}

fn Model.lines(self, arrived: [Size]) -> List<Text> {
  board = @board(arrived)
  var lines = board.present.keys().sorted().map(shape => {
    cells = ["position", "color", "group"].map(property => board.cells[(shape, "{property}")])
    "{shape} {cells.map(cell => "{cell.value} ({cell.by})").join(" ")}"
  })

  lines.insert(0, if lines.is_empty() { "no shapes" } else { "shape position color group" })
  for shape in board.deleted_by.keys().sorted() {
    if not board.present.has(shape) {
      lines.push("{shape} was deleted by {board.deleted_by[shape]}")
    }
  }

  lines
}

fn Model.known(self, arrived: [Size]) -> List<Int> {
  var known = List<Int>()
  for person, count in arrived { known.extend(@pasts[person][count].made) }
  known.sorted_by(at => @rank(at))
}

// The later of two gestures has the greater rank.
fn Model.rank(self, at: Int) -> (Int, Int) { (@gestures[at].time, @gestures[at].author) }

fn Model.board(self, arrived: [Size]) -> Board {
  var board = Board {}, painters = Map<(Text, Text), Int>(), standing_adds = Map<Text, Int>()
  for at in @known(arrived) {
    gesture = @gestures[at]
    if not @pasts[gesture.author][arrived[gesture.author]].standing.has(at) { continue }
    for (shape, property, value) in gesture.sets {
      if gesture.verb == "delete" {
        _ = board.present.swap_remove(shape)
        board.deleted_by[shape] = gesture.name
      } else {
        board.present.add(shape)
        board.cells[(shape, property)] = Cell { value, by: gesture.name }
        board.adds[shape] = if gesture.verb == "add" { at } else { gesture.seen[shape] }
        painters[(shape, property)] = at
        if gesture.verb == "add" { standing_adds[shape] = at }
      }
    }
  }

  // The add that a shape's latest work was done on covers every earlier gesture, even when undone.
  for _, at in board.adds {
    for (shape, property, value) in @gestures[at].sets {
      if painters.get((shape, property)) is some(painter) and @rank(painter) >= @rank(at) {
        continue
      }

      board.cells[(shape, property)] = Cell { value, by: "{@gestures[at].name}, undone" }
      painters[(shape, property)] = at
    }
  }

  // An edit is made on that add, or on the name's latest standing add if that's later.
  for shape, at in standing_adds {
    if @rank(at) > @rank(board.adds[shape]) { board.adds[shape] = at }
  }

  board
}

// Returns a verb and each (shape, property, value) that it sets, or none if it makes no sense.
fn interpret(wanted: Edit, board: Board) -> (Text, List<(Text, Text, Text)>)? {
  match wanted {
    :add(shape, at, color) => {
      if board.present.has(shape) { return none }
      (
        "add",
        [(shape, "position", "{at.x},{at.y}"), (shape, "color", color), (shape, "group", "-")],
      )
    }
    :change(targets, operation) => {
      present = board.present.keys()
      if not targets.all(target => present.any(shape => covers(target, shape, board))) {
        return none
      }

      shapes = present.filter(shape => targets.any(target => covers(target, shape, board)))
      var sets = List<(Text, Text, Text)>()
      for shape in shapes {
        sets.push(match operation {
          :move_by(offset) => {
            from = board.cells[(shape, "position")].value.split(',')
              .map(n => i128(n.to_int() else panic("a number")))
            (x, y) = (try Int.of(from[0] + offset.x), try Int.of(from[1] + offset.y))
            (shape, "position", "{x},{y}")
          }
          :color(color) => (shape, "color", color)
          :group(name) => (shape, "group", "@{name}")
          :ungroup => (shape, "group", "-")
          :delete => (shape, "", "")
        })
      }

      (if operation is :delete { "delete" } else { "change" }, sets)
    }
  }
}

fn covers(target: Target, shape: Text, board: Board) -> Bool {
  match target {
    :shape(name) => name == shape
    :group(name) => board.cells[(shape, "group")].value == "@{name}"
  }
}
