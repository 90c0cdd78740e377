// Carries out a script's commands on a cluster, and reports what came of each.
import ./batches
import ./boards
import ./cluster { Cluster }
import ./edits
import ./gestures { GestureId, Person }
import ./node { Intent }
import ./replica { Replica }
import ./script { Command, GestureName, Request, Script }
import ./history { Entry }

// A refusal isn't a mistake in the script, since it may depend on what the network delivered.
pub type Refusal =
  | edit_refused(edits.Refusal)
  | name_refused(GestureName, NameProblem)
  | nothing_to_undo
  | too_few_to_undo(standing: Size)
  | nothing_to_redo
  | is_down
  | is_up

pub table NameProblem | message: Str {
  someone_elses       | "is someone else's"
  not_made            | "hasn't been made"
  already_undone      | "is already undone"
  not_undone          | "isn't undone"
}

pub type Outcome =
  | done
  | made(GestureId)
  | undid(List<GestureId>)
  | redid(List<GestureId>)
  | listed(List<Entry>)
  | refused(Refusal)

pub fn run(script: Script) -> Text {
  var cluster = Cluster(script.people.size), output = ""
  for line in script.lines {
    outcome = execute(edit cluster, line.command)
    if line.command is :show {
      output.add("{boards.show_all(cluster, script.people)}\n")
    } else {
      output.add(line.text)
      add_outcome(edit output, outcome, script.people)
      output.push('\n')
    }
  }

  if script.lines.last()?.command is not some(:show) {
    output.add("{boards.show_all(cluster, script.people)}\n")
  }

  traffic = cluster.network.traffic
  output.add("{cluster.network.now.with_noun("tick", "ticks")}, ")
  output.add("{traffic.sent.with_noun("message", "messages")} sent, ")
  output.add("{traffic.lost.with_commas()} lost, {traffic.repeated.with_commas()} repeated\n")
  output
}

// Only `wait` and `settle` let time pass.
pub fn execute(edit cluster: Cluster, command: Command) -> Outcome {
  match command {
    :act(person, request) => return act(edit cluster, person, request)
    :crash(person) => {
      if cluster.node(person) is none { return :refused(:is_down) }
      cluster.crash(person)
    }
    :restart(person) => {
      if cluster.node(person) is not none { return :refused(:is_up) }
      cluster.restart(person)
    }
    :split(people) => cluster.split(people)
    :heal => cluster.heal()
    :network(conditions) => cluster.set_conditions(conditions)
    :seed(seed) => cluster.reseed(seed)
    :wait(ticks) => cluster.wait(ticks)
    :settle => cluster.settle()
    :show => {}
  }

  :done
}

fn act(edit cluster: Cluster, person: Person, request: Request) -> Outcome {
  node = cluster.node(person) else return :refused(:is_down)
  match request {
    :gesture(wanted, words) => {
      changes = cluster.changes_for(person, wanted) catch refusal {
        return :refused(:edit_refused(refusal))
      }

      :made(carry_out(edit cluster, person, :make(changes, words)))
    }
    :undo_latest(count) => {
      standing = node.replica.undo_stack.size
      :undid(
        batches.undo_latest(edit cluster, person, count) else return :refused(
          if standing == 0 { :nothing_to_undo } else { :too_few_to_undo(standing) }
        )
      )
    }
    :redo_latest => {
      :redid(batches.redo_latest(edit cluster, person) else return :refused(:nothing_to_redo))
    }
    :undo(name) => {
      if name_problem(node.replica, name, is_undo: true) is some(problem) {
        return :refused(:name_refused(name, problem))
      }

      :undid([carry_out(edit cluster, person, :undo(name.number, joins_last: false))])
    }
    :redo(name) => {
      if name_problem(node.replica, name, is_undo: false) is some(problem) {
        return :refused(:name_refused(name, problem))
      }

      :redid([carry_out(edit cluster, person, :redo(name.number))])
    }
    :history(shape) => :listed(history.entries(node, shape))
  }
}

// Takes an action that the caller has found no reason to refuse, and returns its gesture.
fn carry_out(edit cluster: Cluster, person: Person, take intent: Intent) -> GestureId {
  proved require if intent is :make(changes, _) and cluster.replica(person) is some(replica) {
    replica.canvas.allows(changes)
  }

  (cluster.act(person, intent) else panic("there's no reason to refuse it")).action.gesture
}

// Returns the first reason why the replica's owner can't undo or redo the gesture of this name.
fn name_problem(replica: Replica, name: GestureName, is_undo: Bool) -> NameProblem? {
  claim if is_undo {
    (result is none) == (name.author == replica.owner and replica.to_undo(name.number) is not none)
  }

  claim if not is_undo {
    (result is none) == (name.author == replica.owner and replica.to_redo(name.number) is not none)
  }

  if name.author != replica.owner { return :someone_elses }
  id = replica.numbered(name.number) else return :not_made
  is_undone = replica.canvas.withdrawn.has(id)
  if is_undo and is_undone { return :already_undone }
  if not is_undo and not is_undone { return :not_undone }
  none
}

fn add_outcome(edit output: Text, outcome: Outcome, people: [Text]) {
  match outcome {
    :done => {}
    :made(id) => add_answer(edit output, " ->", [id], people)
    :undid(ids) => add_answer(edit output, " -> undid", ids, people)
    :redid(ids) => add_answer(edit output, " -> redid", ids, people)
    :listed(entries) => output.add(boards.show_history(entries, people))
    :refused(refusal) => output.add(" -> refused: {refusal_text(refusal, people)}")
  }
}

fn add_answer(edit output: Text, opening: Str, ids: [GestureId], people: [Text]) {
  output.add(opening)
  boards.add_names(edit output, ids, people)
}

fn refusal_text(refusal: Refusal, people: [Text]) -> Text {
  match refusal {
    :edit_refused(:name_in_use(shape)) => "{shape} is already on this board"
    :edit_refused(:no_such_shape(shape)) => "{shape} isn't on this board"
    :edit_refused(:no_such_group(group)) => "@{group} isn't on this board"
    :edit_refused(:too_far(shape)) => "{shape}'s position wouldn't fit in 64 bits"
    :name_refused(name, problem) => "{people[name.author]}#{name.number} {problem.message}"
    :nothing_to_undo => "nothing to undo"
    :too_few_to_undo(standing) => "only {standing} to undo"
    :nothing_to_redo => "nothing to redo"
    :is_down => "the node is down"
    :is_up => "the node is already running"
  }
}
