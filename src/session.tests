import random { Rng }
import ./gestures { Property }
import ./helpers { board_of, command_in, play, request_in, running, unmarked_box }
import ./invent
import ./journal { Progress }
import ./model { Model, covers_all }
import ./network { Conditions, Delay }
import ./node { Node }

// Takes each command on both a cluster and the model. `arrived` is what each node had when it was
// last seen running.
type Trial { people: List<Text>, cluster: Cluster, model: Model, arrived: List<Progress> }

fn Trial.new(people: [Text]) -> Trial {
  arrived = people.map(_ => List.filled(people.size, Size(0)))
  Trial { people, cluster: Cluster(people.size), model: Model(people), arrived }
}

fn Trial.follow(edit self, command: Command) {
  match command {
    :act(person, request) => {
      @expect_same_answer(person, request)
      if @cluster.node(person) is some(node) { expect_redo_reverses_undo(node, @people) }
    }
    :wait(ticks) => for _ in 0..ticks {
      _ = execute(edit @cluster, :wait(1))
      @expect_same_boards()
    }
    :crash(person) => {
      if @cluster.node(person) is some(node) { expect_restart_loses_nothing(node) }
      _ = execute(edit @cluster, command)
    }
    :settle => {
      _ = execute(edit @cluster, command)
      @expect_neighbors_in_step()
    }
    else => _ = execute(edit @cluster, command)
  }

  @expect_same_boards()
}

fn Trial.follow_line(edit self, line: Str) { @follow(command_in(line, @people)) }

// The model applies each gesture whole, so agreeing with it at every moment also shows that no
// board ever holds part of one.
fn Trial.expect_same_boards(edit self) {
  nodes = List.filled_by(@people.size, person => @cluster.node(person)?.progress())

  // The model takes a node's word for what has arrived, so that has to be believable.
  for person, progress in nodes {
    arrived = progress else continue
    expect covers_all(arrived, @arrived[person]) and @model.has_all_causes(arrived)
    expect arrived[person] == @model.action_counts()[person]
    @arrived[person] = arrived
  }

  printed = boards.show_all(@cluster, @people).lines().map(line => line.words().list().join(" "))
  expect printed.filter(line => not line.is_empty()) == @model.show(nodes)
}

fn Trial.expect_same_answer(edit self, person: Person, request: Request) {
  is_up = @cluster.node(person) is not none
  expected = if is_up { @model.act(person, request, @arrived[person]) } else { none }
  outcome = execute(edit @cluster, :act(person, request))
  if expected is none {
    expect outcome is :refused(_)
  } else {
    var answer = ""
    add_outcome(edit answer, outcome, @people)
    expect answer == expected
  }
}

fn Trial.expect_neighbors_in_step(self) {
  for a in 0..@people.size {
    for b in 0..a {
      (some(first), some(second)) = (@cluster.node(a), @cluster.node(b)) else continue
      if @cluster.network.connects(a, b) { expect first.progress() == second.progress() }
    }
  }
}

fn Trial.expect_everyone_has_everything(self) {
  for arrived in @arrived { expect arrived == @model.action_counts() }
}

fn Trial.expect_same_history(edit self, person: Person, shape: Text?) {
  before = copy @cluster.machines
  @expect_same_answer(person, :history(shape))
  expect @cluster.machines == before
}

fn board_and_history(node: Node, people: [Text]) -> Text {
  board_of(node, people) + boards.show_history(timeline.entries(node, none), people)
}

fn expect_redo_reverses_undo(take node: Node, people: [Text], number: Int? = none) {
  before = board_and_history(node, people)
  if node.undo(number) is not none { expect node.redo() is not none }
  expect board_and_history(node, people) == before
}

fn expect_restart_loses_nothing(node: Node) {
  restarted = Node.recover(node.replica.owner, node.journal)
  expect restarted.replica == node.replica and restarted.progress() == node.progress()
  expect timeline.entries(restarted, none) == timeline.entries(node, none)
}

// The network isn't the one that the script was made up for, so some of its gestures are refused.
fn check_against_model(seed: Int, headcount: invent.Headcount, steps: Size, network: Str) {
  text = invent.script_text(seed, headcount, steps)
  Script { people, lines } = script.parse(text.replace("loss 25 repeat 10 delay 4", network))
  var trial = Trial(people)
  for line in lines { trial.follow(line.command) }

  // The script ends with every fault over.
  trial.expect_everyone_has_everything()
  for person in 0..people.size { trial.expect_same_history(person, none) }
}

table Weather | conditions: Str {
  perfect     | ""
  slow        | "repeat 50 delay 12"
  lossy       | "loss 40 repeat 20 delay 3"
  dreadful    | "loss 85 repeat 50 delay 6"
}

type Crowd = Int where 1 <= it <= 5

test "every board matches the model at every moment" (seed: Int, crowd: Crowd, weather: Weather) {
  set_time_limit(120s)
  check_against_model(seed, crowd, 80, weather.conditions)
}

test "a long session matches the model" {
  set_time_limit(120s)
  check_against_model(1, 3, 800, Weather.lossy.conditions)
}

// An invented script leaves out whatever the program refuses, starts with shapes that everyone has,
// and settles only when nothing is wrong. A session of these requests does none of that.
const rough_requests: List<Text> = [
  "add box at 0 0 red",
  "add box at 9223372036854775807 1 teal",
  "add dot at -1 2 blue",
  "move box by 1 0",
  "move dot box by -1 -9223372036854775807",
  "move @pair dot by 0 3",
  "color box green",
  "color @pair pink",
  "group box dot as @pair",
  "group box as @solo",
  "ungroup @pair",
  "delete box",
  "delete @pair",
  "undo",
  "undo",
  "undo",
  "undo",
  "redo",
  "redo",
]

fn rough_request(edit rng: Rng) -> Request {
  request_in(rough_requests[rng.below(rough_requests.size)])
}

fn rough_line(edit rng: Rng, people: [Text]) -> Text {
  (name, other) = (people[rng.below(people.size)], people[rng.below(people.size)])
  match rng.below(32) {
    0 => "crash {name}"
    1..=2 => "restart {name}"
    3 => "split {name} {other}"
    4 => "heal"
    5..=6 => "wait {1 + rng.below(3)}"
    7 => "settle"
    else => "{name}: {rough_requests[rng.below(rough_requests.size)]}"
  }
}

// This doesn't ask the model, which could share a mistake in the rules.
fn expect_undo_reverses_gestures(cluster: Cluster, people: [Text], edit rng: Rng) {
  var node = copy (cluster.node(0) else return), made = 0
  before = board_of(node, people)
  for _ in 0..6 {
    :gesture(wanted, words) = rough_request(edit rng) else continue
    changes = node.changes_for(wanted) catch _ { continue }
    _ = node.make(changes, words)
    made += 1
  }

  for _ in 0..made { expect node.undo() is not none }
  expect board_of(node, people) == before
}

test "commands that nobody has vetted match the model too" (seed: Int, weather: Weather) {
  set_time_limit(120s)
  var trial = Trial(["ann", "bo", "cy"]), rng = random.stream(seed, 1)
  var lines: List<Text> = ["seed {seed}", "network {weather.conditions}"]
  for _ in 0..100 { lines.push(rough_line(edit rng, trial.people)) }
  lines += ["restart ann", "restart bo", "restart cy", "heal", "settle"]
  for line in lines {
    trial.follow_line(line)
    expect_undo_reverses_gestures(trial.cluster, trial.people, edit rng)
  }

  trial.expect_everyone_has_everything()
}

// Undoes or redoes any of someone's gestures, or now and then one that they can't.
fn line_by_name(edit rng: Rng, trial: Trial) -> Text {
  person = rng.below(trial.people.size)
  author = if rng.below(10) == 0 { rng.below(trial.people.size) } else { person }
  made = trial.cluster.node(author)?.replica.made.size else 0
  verb = ["undo", "redo"][rng.below(2)]
  "{trial.people[person]}: {verb} {trial.people[author]}#{1 + rng.below(made + 1)}"
}

test "histories, and undo and redo by name, match the model" (seed: Int, weather: Weather) {
  set_time_limit(120s)
  var trial = Trial(["ann", "bo", "cy"][..each(1, 3)].map(name => "{name}"))
  var rng = random.stream(seed, 1)
  trial.follow_line("seed {seed}")
  trial.follow_line("network {weather.conditions}")
  for _ in 0..120 {
    is_by_name = rng.below(3) == 0
    line = if is_by_name {
      line_by_name(edit rng, trial)
    } else {
      rough_line(edit rng, trial.people)
    }

    trial.follow_line(line)

    person = rng.below(trial.people.size)
    trial.expect_same_history(person, none)
    trial.expect_same_history(person, ["box", "dot"][rng.below(2)])
    if trial.cluster.node(person) is some(node) {
      expect_redo_reverses_undo(node, trial.people, rng.below(node.replica.made.size + 1))
    }
  }

  for name in copy trial.people { trial.follow_line("restart {name}") }
  for line in ["heal", "settle"] { trial.follow_line(line) }
  trial.expect_everyone_has_everything()
}

// An undo of any size leaves every change that's later than all it took, and a redo reverses it
// even across a crash. Neither check asks the model.
fn expect_harmless_undo(take cluster: Cluster, person: Person, count: Int, people: [Text]) {
  before = copy (cluster.node(person) else return)
  :undid(taken) = act(edit cluster, person, :undo_latest(count)) else return
  canvas = copy running(cluster, person).replica.canvas
  for shape in canvas.names() {
    for property in Property.all {
      write = before.replica.canvas.visible(shape, property) else continue
      if taken.all(id => id < write.by) and not canvas.withdrawn.has(write.by) {
        expect canvas.visible(shape, property) == write
      }
    }
  }

  cluster.crash(person)
  cluster.restart(person)
  expect act(edit cluster, person, :redo_latest) is :redid(_)
  after = running(cluster, person)
  expect board_and_history(after, people) == board_and_history(before, people)
  expect after.replica.redo_stack == before.replica.redo_stack
}

test "undos with counts match the model, and do no harm" (seed: Int, weather: Weather) {
  set_time_limit(120s)
  var trial = Trial(["ann", "bo", "cy"][..each(1, 3)].map(name => "{name}"))
  var rng = random.stream(seed, 1)
  trial.follow_line("seed {seed}")
  trial.follow_line("network {weather.conditions}")
  for _ in 0..120 {
    person = rng.below(trial.people.size)
    trial.follow_line(match rng.below(12) {
      0 => "{trial.people[person]}: undo {2 + rng.below(3)}"
      1 => "{trial.people[person]}: redo"
      2..=3 => line_by_name(edit rng, trial)
      4..=5 => "{trial.people[person]}: add s{rng.below(20)} at 0 0 red"
      else => rough_line(edit rng, trial.people)
    })

    trial.expect_same_history(person, none)
    expect_harmless_undo(trial.cluster, person, 1 + rng.below(4), trial.people)
  }

  for name in copy trial.people { trial.follow_line("restart {name}") }
  for line in ["heal", "settle"] { trial.follow_line(line) }
  trial.expect_everyone_has_everything()
}

// Returns the shapes that a gesture on the group would change.
fn meant_by(edit cluster: Cluster, person: Person, group: Text) -> List<Text> {
  changes = cluster.changes_for(person, :change([:group(group)], :ungroup)) catch _ { return [] }
  changes.map(change => change.shape)
}

// This reads the printed board, and doesn't ask the model.
test "a group means just the shapes that the board shows in it" (seed: Int, weather: Weather) {
  people: List<Text> = ["ann", "bo", "cy"]
  var cluster = Cluster(3), rng = random.stream(seed, 1)
  for line in ["seed {seed}", "network {weather.conditions}"] {
    _ = play(edit cluster, line, people)
  }

  for _ in 0..300 {
    _ = play(edit cluster, rough_line(edit rng, people), people)
    (person, group) = (rng.below(3), ["pair", "solo"][rng.below(2)])
    board = board_of(cluster.node(person) else continue, people)
    rows = board.lines().filter(line => line.contains(" @{group} ("))
    expect meant_by(edit cluster, person, group) == rows.map(row => "{row.words().list()[0]}")
  }
}

// Makes some gestures, and undoes them all before anyone else can see them.
fn take_detour(edit cluster: Cluster, person: Person, edit rng: Rng) {
  var made = 0
  for _ in 0..4 {
    request = rough_request(edit rng)
    if request is :gesture(_, _) and act(edit cluster, person, request) is :acted(_) { made += 1 }
  }

  for _ in 0..made {
    expect act(edit cluster, person, :undo_latest(1)) is :undid(_)
  }
}

// The others do the same in two sessions, and Di only takes part in one. Nor does this ask the
// model.
test "gestures that were undone at once never show, whatever is done later" (seed: Int) {
  people: List<Text> = ["ann", "bo", "cy", "di"]
  var plain = Cluster(4), with_detours = Cluster(4), rng = random.stream(seed, 1)
  for _ in 0..40 {
    take_detour(edit with_detours, 3, edit rng)
    with_detours.settle()

    (person, request) = (rng.below(3), rough_request(edit rng))
    expect settled_board(edit with_detours, person, request, people)
      == settled_board(edit plain, person, request, people)
  }
}

fn settled_board(edit cluster: Cluster, person: Person, request: Request, people: [Text]) -> Text {
  _ = act(edit cluster, person, request)
  cluster.settle()
  board_of(running(cluster, person), people)
}

// Bo adds a box over whatever past its name has, and Cy works on it. Nor does this ask the model.
test "undoing an add that someone has worked on changes only the marks" (seed: Int) {
  people: List<Text> = ["ann", "bo", "cy"]
  var cluster = Cluster(3), rng = random.stream(seed, 1)
  for _ in 0..12 {
    for _ in 0..rng.below(8) { _ = act(edit cluster, rng.below(3), rough_request(edit rng)) }
    cluster.settle()
    _ = play(edit cluster, "ann: delete box", people)
    cluster.settle()

    // Ann may take back her delete, or make an add of her own, which loses the tie with Bo's.
    expect play(edit cluster, "bo: add box at 50 50 gold", people) is :acted(_)
    _ = play(edit cluster, ["ann: undo", "ann: add box at 7 7 gray", "show"][rng.below(3)], people)
    cluster.settle()
    for _ in 0..=rng.below(3) {
      work = ["move box by 1 1", "color box tan", "group box as @new"][rng.below(3)]
      expect play(edit cluster, "cy: {work}", people) is :acted(_)
    }

    cluster.settle()
    before = unmarked_box(cluster, 1, people)
    expect play(edit cluster, "bo: undo", people) is :undid(_)
    cluster.settle()
    for person in 0..3 { expect unmarked_box(cluster, person, people) == before }
  }
}

const box_requests: List<Text> = [
  "add box at 0 0 red",
  "add box at 50 50 green",
  "move box by 1 1",
  "color box blue",
  "group box as @pair",
  "add dot at 0 0 tan",
  "move dot by 1 1",
  "delete box",
  "undo",
]

// Ann, Bo and Cy each make boxes of their own, unseen. Di then edits what comes of that, and the
// others take everything back in any order.
test "once a shape is edited, undoing an add that the editor had changes only the marks" (
  seed: Int,
) {
  people: List<Text> = ["ann", "bo", "cy", "di"]
  var trial = Trial(people), rng = random.stream(seed, 1)
  for _ in 0..40 {
    trial.follow_line("{people[rng.below(3)]}: {box_requests[rng.below(box_requests.size)]}")
  }

  trial.follow_line("settle")
  trial.follow_line("ann: add box at 9 9 teal")  // This is refused unless the box is gone.
  trial.follow_line("settle")
  for line in ["di: {box_requests[2 + rng.below(3)]}", "settle"] { trial.follow_line(line) }

  var made = List<Entry>()
  for person in 0..3 {
    made += timeline.entries(running(trial.cluster, person), "box")
  }

  rng.shuffle(edit made)
  for entry in made {
    before = unmarked_box(trial.cluster, 3, people)
    trial.follow_line(
      "{people[entry.gesture.author]}: undo {boards.gesture_name(entry.gesture, people)}"
    )
    trial.follow_line("settle")
    if entry.words.starts_with("add") { expect unmarked_box(trial.cluster, 3, people) == before }
  }
}

test "a session takes no longer to run for a longer delay" (seed: Int, delay: Delay) {
  var cluster = Cluster(3), rng = random.stream(seed, 1)
  cluster.reseed(seed)
  cluster.set_conditions(Conditions { loss: 40, repeat: 20, delay })
  for _ in 0..20 {
    _ = act(edit cluster, rng.below(3), rough_request(edit rng))
    (start, ticks) = (cluster.network.now, 3 * rng.below(delay))
    _ = execute(edit cluster, :wait(ticks))
    expect cluster.network.now == start + ticks
  }

  _ = execute(edit cluster, :settle)
  expect boards.show_all(cluster, ["ann", "bo", "cy"]).ends_with("The boards agree.\n")
}
