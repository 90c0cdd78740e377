// Trials that take random sessions through both the program and the model in model.tests.
import random { Rng }
import ./harms {
  expect_harmless_undo, expect_redo_reverses_undo, expect_restart_loses_nothing,
  expect_undo_reverses_gestures,
}
import ./helpers { command_in, running, unmarked_box }
import ./invent
import ./journal { Progress }
import ./model { Model, covers_all }
import ./rough { Weather, ending, opening, rough_line }

// Takes each command on both a cluster and the model. `arrived` is what each node had when it was
// last seen running.
type Trial { people: List<Text>, cluster: Cluster, model: Model, arrived: List<Progress> }

fn Trial.new(people: [Text]) -> Trial {
  arrived = people.map(_ => List.filled(people.size, Size(0)))
  Trial { people, cluster: Cluster(people.size), model: Model(people), arrived }
}

fn Trial.start(people: [Text], seed: Int, weather: Weather) -> Trial {
  var trial = Trial(people)
  for line in opening(seed, weather) { trial.follow_line(line) }
  trial
}

fn Trial.finish(edit self) {
  for line in ending(@people) { @follow_line(line) }
  @expect_everyone_has_everything()
}

fn Trial.follow(edit self, command: Command) {
  match command {
    :act(person, request) => {
      @expect_same_answer(person, request)
      if @cluster.node(person) is some(node) { expect_redo_reverses_undo(node, @people) }
    }
    :wait(ticks) => for _ in 0..ticks {
      _ = execute(edit @cluster, :wait(1))
      @expect_same_boards()
    }
    :crash(person) => {
      if @cluster.node(person) is some(node) { expect_restart_loses_nothing(node) }
      _ = execute(edit @cluster, command)
    }
    :settle => {
      _ = execute(edit @cluster, command)
      @expect_neighbors_in_step()
    }
    else => _ = execute(edit @cluster, command)
  }

  @expect_same_boards()
}

fn Trial.follow_line(edit self, line: Str) { @follow(command_in(line, @people)) }

// The model applies each gesture whole, so agreeing with it at every moment also shows that no
// board ever holds part of one.
fn Trial.expect_same_boards(edit self) {
  nodes = List.filled_by(@people.size, person => @cluster.node(person)?.progress())

  // The model takes a node's word for what has arrived, so that has to be believable.
  for person, progress in nodes {
    arrived = progress else continue
    expect covers_all(arrived, @arrived[person]) and @model.has_all_causes(arrived)
    expect arrived[person] == @model.action_counts()[person]
    @arrived[person] = arrived
  }

  printed = boards.show_all(@cluster, @people).lines().map(line => line.words().list().join(" "))
  expect printed.filter(line => not line.is_empty()) == @model.show(nodes)
}

fn Trial.expect_same_answer(edit self, person: Person, request: Request) {
  is_up = @cluster.node(person) is not none
  expected = if is_up { @model.act(person, request, @arrived[person]) } else { none }
  outcome = execute(edit @cluster, :act(person, request))
  if expected is none {
    expect outcome is :refused(_)
  } else {
    var answer = ""
    add_outcome(edit answer, outcome, @people)
    expect answer == expected
  }
}

fn Trial.expect_neighbors_in_step(self) {
  for a in 0..@people.size {
    for b in 0..a {
      (some(first), some(second)) = (@cluster.node(a), @cluster.node(b)) else continue
      if @cluster.network.connects(a, b) { expect first.progress() == second.progress() }
    }
  }
}

fn Trial.expect_everyone_has_everything(self) {
  for arrived in @arrived { expect arrived == @model.action_counts() }
}

fn Trial.expect_same_history(edit self, person: Person, shape: Text?) {
  before = copy @cluster.machines
  @expect_same_answer(person, :history(shape))
  expect @cluster.machines == before
}

// The network isn't the one that the script was made up for, so some of its gestures are refused.
fn check_against_model(seed: Int, headcount: invent.Headcount, steps: Size, network: Str) {
  text = invent.script_text(seed, headcount, steps)
  Script { people, lines } = script.parse(text.replace("loss 25 repeat 10 delay 4", network))
  var trial = Trial(people)
  for line in lines { trial.follow(line.command) }

  // The script ends with every fault over.
  trial.expect_everyone_has_everything()
  for person in 0..people.size { trial.expect_same_history(person, none) }
}

// Undoes or redoes any of someone's gestures, or now and then one that they can't.
fn line_by_name(edit rng: Rng, trial: Trial) -> Text {
  person = rng.below(trial.people.size)
  author = if rng.below(10) == 0 { rng.below(trial.people.size) } else { person }
  made = trial.cluster.node(author)?.replica.made.size else 0
  verb = ["undo", "redo"][rng.below(2)]
  "{trial.people[person]}: {verb} {trial.people[author]}#{1 + rng.below(made + 1)}"
}

const box_requests: List<Text> = [
  "add box at 0 0 red",
  "add box at 50 50 green",
  "move box by 1 1",
  "color box blue",
  "group box as @pair",
  "add dot at 0 0 tan",
  "move dot by 1 1",
  "delete box",
  "undo",
]

const three_people: List<Text> = ["ann", "bo", "cy"]

type Few = Int where 1 <= it <= 5

test "every board matches the model at every moment" (seed: Int, headcount: Few, weather: Weather) {
  set_time_limit(120s)
  check_against_model(seed, headcount, 80, weather.conditions)
}

test "a long session matches the model" {
  set_time_limit(120s)
  check_against_model(1, 3, 800, Weather.lossy.conditions)
}

test "commands that nobody has vetted match the model too" (seed: Int, weather: Weather) {
  set_time_limit(120s)
  var trial = Trial(three_people), rng = random.stream(seed, 1)
  lines = List.filled_by(100, _ => rough_line(edit rng, three_people))
  for line in opening(seed, weather) + lines + ending(three_people) {
    trial.follow_line(line)
    expect_undo_reverses_gestures(trial.cluster, trial.people, edit rng)
  }

  trial.expect_everyone_has_everything()
}

test "histories, and undo and redo by name, match the model" (seed: Int, weather: Weather) {
  set_time_limit(120s)
  var trial = Trial.start(three_people[..each(1, 3)], seed, weather), rng = random.stream(seed, 1)
  for _ in 0..120 {
    is_by_name = rng.below(3) == 0
    line = if is_by_name {
      line_by_name(edit rng, trial)
    } else {
      rough_line(edit rng, trial.people)
    }

    trial.follow_line(line)

    person = rng.below(trial.people.size)
    trial.expect_same_history(person, none)
    trial.expect_same_history(person, ["box", "dot"][rng.below(2)])
    if trial.cluster.node(person) is some(node) {
      expect_redo_reverses_undo(node, trial.people, rng.below(node.replica.made.size + 1))
    }
  }

  trial.finish()
}

test "undos with counts match the model, and do no harm" (seed: Int, weather: Weather) {
  set_time_limit(120s)
  var trial = Trial.start(three_people[..each(1, 3)], seed, weather), rng = random.stream(seed, 1)
  for _ in 0..120 {
    person = rng.below(trial.people.size)
    trial.follow_line(match rng.below(12) {
      0 => "{trial.people[person]}: undo {2 + rng.below(3)}"
      1 => "{trial.people[person]}: redo"
      2..=3 => line_by_name(edit rng, trial)
      4..=5 => "{trial.people[person]}: add s{rng.below(20)} at 0 0 red"
      else => rough_line(edit rng, trial.people)
    })

    trial.expect_same_history(person, none)
    expect_harmless_undo(trial.cluster, person, 1 + rng.below(4), trial.people)
  }

  trial.finish()
}

// Ann, Bo and Cy each make boxes of their own, unseen. Di then edits what comes of that, and the
// others take everything back in any order.
test "once a shape is edited, undoing an add that the editor had changes only the marks" (
  seed: Int,
) {
  people: List<Text> = ["ann", "bo", "cy", "di"]
  var trial = Trial(people), rng = random.stream(seed, 1)
  for _ in 0..40 {
    trial.follow_line("{people[rng.below(3)]}: {box_requests[rng.below(box_requests.size)]}")
  }

  trial.follow_line("settle")
  trial.follow_line("ann: add box at 9 9 teal")  // This is refused unless the box is gone.
  trial.follow_line("settle")
  for line in ["di: {box_requests[2 + rng.below(3)]}", "settle"] { trial.follow_line(line) }

  var made = List<Entry>()
  for person in 0..3 {
    made += history.entries(running(trial.cluster, person), "box")
  }

  rng.shuffle(edit made)
  for entry in made {
    before = unmarked_box(trial.cluster, 3, people)
    trial.follow_line(
      "{people[entry.gesture.author]}: undo {boards.gesture_name(entry.gesture, people)}"
    )
    trial.follow_line("settle")
    if entry.words.starts_with("add") { expect unmarked_box(trial.cluster, 3, people) == before }
  }
}
