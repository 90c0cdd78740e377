// Carries out a script's commands on a cluster, and reports what came of each.
import ./boards
import ./cluster { Cluster }
import ./edits
import ./gestures { Action, Person }
import ./script { Command, Request, Script }

// A refusal isn't a mistake in the script, since it may depend on what the network delivered.
pub type Refusal = edit_refused(edits.Refusal) | nothing_to_undo | nothing_to_redo | is_down | is_up

pub type Outcome = done | acted(Action) | refused(Refusal)

pub fn run(script: Script) -> Text {
  var cluster = Cluster(script.people.size), output = ""
  for line in script.lines {
    outcome = execute(edit cluster, line.command)
    if line.command is :show {
      output.add("{boards.show_all(cluster, script.people)}\n")
    } else {
      output.add("{line.text}{outcome_text(outcome, script.people)}\n")
    }
  }

  if script.lines.last()?.command is not some(:show) {
    output.add("{boards.show_all(cluster, script.people)}\n")
  }

  traffic = cluster.network.traffic
  output.add("{cluster.network.now.with_noun("tick", "ticks")}, ")
  output.add("{traffic.sent.with_noun("message", "messages")} sent, ")
  output.add("{traffic.lost.with_commas()} lost, {traffic.repeated.with_commas()} repeated\n")
  output
}

// Only `wait` and `settle` let time pass.
pub fn execute(edit cluster: Cluster, command: Command) -> Outcome {
  match command {
    :act(person, request) => return act(edit cluster, person, request)
    :crash(person) => {
      if cluster.node(person) is none { return :refused(:is_down) }
      cluster.crash(person)
    }
    :restart(person) => {
      if cluster.node(person) is not none { return :refused(:is_up) }
      cluster.restart(person)
    }
    :split(people) => cluster.split(people)
    :heal => cluster.heal()
    :network(conditions) => cluster.set_conditions(conditions)
    :seed(seed) => cluster.reseed(seed)
    :wait(ticks) => cluster.wait(ticks)
    :settle => cluster.settle()
    :show => {}
  }

  :done
}

fn act(edit cluster: Cluster, person: Person, request: Request) -> Outcome {
  node = cluster.node(person) else return :refused(:is_down)
  match request {
    :gesture(wanted) => {
      changes = edits.changes_for(wanted, node.replica.canvas) catch refusal {
        return :refused(:edit_refused(refusal))
      }

      :acted(cluster.act(person, :made(changes)) else panic("the node is running"))
    }
    :undo => :acted(cluster.act(person, :undone) else return :refused(:nothing_to_undo))
    :redo => :acted(cluster.act(person, :redone) else return :refused(:nothing_to_redo))
  }
}

fn outcome_text(outcome: Outcome, people: [Text]) -> Text {
  match outcome {
    :done => ""
    :acted(action) => {
      name = boards.gesture_name(action.gesture, people)
      match action.step {
        :made(_) => " -> {name}"
        :undone => " -> undid {name}"
        :redone => " -> redid {name}"
      }
    }
    :refused(refusal) => " -> refused: {refusal_text(refusal)}"
  }
}

fn refusal_text(refusal: Refusal) -> Text {
  match refusal {
    :edit_refused(:name_in_use(shape)) => "{shape} is already on this board"
    :edit_refused(:no_such_shape(shape)) => "{shape} isn't on this board"
    :edit_refused(:no_such_group(group)) => "@{group} isn't on this board"
    :edit_refused(:too_far(shape)) => "{shape}'s position wouldn't fit in 64 bits"
    :nothing_to_undo => "nothing to undo"
    :nothing_to_redo => "nothing to redo"
    :is_down => "the node is down"
    :is_up => "the node is already running"
  }
}
