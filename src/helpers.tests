// Lets a test play a script's lines one at a time, and read the boards that come of them.
import ./boards
import ./cluster { Cluster }
import ./gestures { Person }
import ./node { Node }
import ./script { Command, Request }
import ./session { Outcome }

pub fn command_in(line: Str, people: [Text]) -> Command {
  script.parse_command(line.words().list(), people)
}

// Reads what follows a person's name in a line. Any gesture that it names has to be Ann's.
pub fn request_in(words: Str) -> Request {
  :act(_, request) = command_in("ann: {words}", ["ann"]) else panic("it's a request")
  request
}

pub fn play(edit cluster: Cluster, line: Str, people: [Text]) -> Outcome {
  session.execute(edit cluster, command_in(line, people))
}

pub fn running(cluster: Cluster, person: Person) -> read Node {
  cluster.node(person) else panic("the node is down")
}

pub fn board_of(node: Node, people: [Text]) -> Text { boards.show(node.replica.canvas, people) }

// Returns the last line that's printed about the box, with one space between its columns.
pub fn box_row(printed: Str) -> Text {
  row = printed.lines().last_where(line => line.starts_with("  box ")) else return "no box"
  row.words().list().join(" ")
}

// Returns the box's row on the person's board, without the marks on what's undone.
pub fn unmarked_box(cluster: Cluster, person: Person, people: [Text]) -> Text {
  box_row(board_of(running(cluster, person), people)).replace(", undone", "")
}
