import ./invent
import ./model { Model }
import ./node { Node }

fn printed_lines(cluster: Cluster, people: [Text]) -> List<Text> {
  lines = boards.show_all(cluster, people).lines().map(line => line.words().list().join(" "))
  lines.filter(line => not line.is_empty())
}

// The model applies each gesture whole, so agreeing with it at every moment also shows that no
// board ever holds part of one.
fn expect_same_boards(cluster: Cluster, model: Model, people: [Text]) {
  arrived = List.filled_by(people.size, person => cluster.node(person)?.progress())
  expect printed_lines(cluster, people) == model.show(arrived)
}

fn expect_same_answer(
  edit cluster: Cluster,
  edit model: Model,
  person: Person,
  request: Request,
  people: [Text],
) {
  expected = if cluster.node(person) is some(node) {
    model.act(person, request, node.progress())
  } else {
    none
  }

  outcome = execute(edit cluster, :act(person, request))
  if outcome is :refused(_) {
    expect expected is none
  } else {
    expect outcome_text(outcome, people) == expected
  }
}

fn expect_redo_reverses_undo(take node: Node, people: [Text]) {
  before = boards.show(node.replica.canvas, people)
  if node.undo() is not none { expect node.redo() is not none }
  expect boards.show(node.replica.canvas, people) == before
}

fn expect_restart_loses_nothing(node: Node, people: [Text]) {
  restarted = Node.start(node.replica.owner, people.size, node.journal)
  expect restarted.replica == node.replica and restarted.progress() == node.progress()
}

// The network isn't the one that the script was made up for, so some of its gestures are refused.
fn check_against_model(seed: Int, headcount: invent.Headcount, steps: Size, network: Str) {
  text = invent.script_text(seed, headcount, steps)
  Script { people, lines } = script.parse(text.replace("loss 25 repeat 10 delay 4", network))
  var cluster = Cluster(people.size), model = Model(people)
  for line in lines {
    match line.command {
      :act(person, request) => {
        expect_same_answer(edit cluster, edit model, person, request, people)
        if cluster.node(person) is some(node) { expect_redo_reverses_undo(node, people) }
      }
      :wait(ticks) => for _ in 0..ticks {
        cluster.tick()
        expect_same_boards(cluster, model, people)
      }
      :crash(person) => {
        if cluster.node(person) is some(node) { expect_restart_loses_nothing(node, people) }
        _ = execute(edit cluster, line.command)
      }
      else => _ = execute(edit cluster, line.command)
    }

    expect_same_boards(cluster, model, people)
  }

  // The script ends with every fault over, so everyone has every action that was ever accepted.
  for person in 0..people.size {
    expect cluster.node(person)?.progress() == model.action_counts()
  }
}

table Weather | conditions: Str {
  perfect     | ""
  slow        | "repeat 50 delay 12"
  lossy       | "loss 40 repeat 20 delay 3"
  dreadful    | "loss 85 repeat 50 delay 6"
}

type Crowd = Int where 1 <= it <= 5

test "every board matches the model at every moment" (seed: Int, crowd: Crowd, weather: Weather) {
  set_time_limit(120s)
  check_against_model(seed, crowd, 80, weather.conditions)
}

test "a long session matches the model" {
  set_time_limit(120s)
  check_against_model(1, 3, 800, Weather.lossy.conditions)
}
