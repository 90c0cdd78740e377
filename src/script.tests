fn command(line: Str) -> Command { parse("people ann bo\n{line}").lines[0].command }

fn edit_in(line: Str) -> Edit? {
  :act(1, :gesture(request, words)) = command(line) else return none
  expect "bo: {words}" == line
  request
}

test edit_in {
  "bo: add box at 1 -2 #f00" => :add("box", Point { x: 1, y: -2 }, "#f00")
  "bo: move by @as by 3 4"   => :change([:shape("by"), :group("as")], :move_by(Point { x: 3, y: 4 }))
  "bo: color box dot blue"   => :change([:shape("box"), :shape("dot")], :color("blue"))
  "bo: group box as @pair"   => :change([:shape("box")], :group("pair"))
  "bo: ungroup @pair"        => :change([:group("pair")], :ungroup)
  "bo: delete box"           => :change([:shape("box")], :delete)
}

test command {
  "ann: undo"               => :act(0, :undo_latest(1))
  "ann: undo 1"             => :act(0, :undo_latest(1))
  "ann: undo +03"           => :act(0, :undo_latest(3))
  "ann: redo"               => :act(0, :redo_latest)
  "ann: undo ann#3"         => :act(0, :undo(GestureName { author: 0, number: 3 }))
  "ann: redo bo#01"         => :act(0, :redo(GestureName { author: 1, number: 1 }))
  "bo: history"             => :act(1, :history(none))
  "bo: history box"         => :act(1, :history("box"))
  "crash bo"                => :crash(1)
  "restart bo"              => :restart(1)
  "split bo ann"            => :split([1, 0])
  "heal"                    => :heal
  "network"                 => :network(Conditions { loss: 0, repeat: 0, delay: 1 })
  "network delay 3 loss 99" => :network(Conditions { loss: 99, repeat: 0, delay: 3 })
  "network repeat 100"      => :network(Conditions { loss: 0, repeat: 100, delay: 1 })
  "seed -7"                 => :seed(-7)
  "wait 0"                  => :wait(0)
  "settle"                  => :settle
  "show"                    => :show
}

fn problem_with(line: Str) -> Problem? {
  _ = command(line) catch mistake { return mistake.problem }
  none
}

test problem_with {
  "people cy"                              => :bad_command
  "split"                                  => :bad_command
  "cy: undo"                               => :unknown_person
  "crash cy"                               => :unknown_person
  "ann:"                                   => :bad_gesture
  "ann: move by 1 1"                       => :bad_gesture
  "ann: color blue"                        => :bad_gesture
  "ann: delete"                            => :bad_gesture
  "ann: add @box at 0 0 red"               => :bad_name
  "ann: group box as pair"                 => :bad_name
  "ann: delete @"                          => :bad_name
  "ann: move box by 9223372036854775808 0" => :bad_number
  "ann: color box \u{1b}[31m"              => :unprintable
  "ann: undo ann#1 ann#2"                  => :bad_gesture
  "ann: undo 1 ann#2"                      => :bad_gesture
  "ann: undo ann#2 1"                      => :bad_gesture
  "ann: undo 0"                            => :bad_count
  "ann: undo -1"                           => :bad_count
  "ann: undo 9223372036854775808"          => :bad_number
  "ann: redo 3"                            => :bad_gesture_name
  "ann: undo ann"                          => :bad_gesture_name
  "ann: redo ann#0"                        => :bad_gesture_name
  "ann: undo ann#-1"                       => :bad_gesture_name
  "ann: undo #1"                           => :unknown_person
  "ann: undo cy#1"                         => :unknown_person
  "ann: undo ann#"                         => :bad_number
  "ann: redo ann#9223372036854775808"      => :bad_number
  "ann: history @pair"                     => :bad_name
  "ann: history box dot"                   => :bad_gesture
  "wait -1"                                => :bad_wait
  "network loss 100"                       => :bad_network
  "network repeat 101"                     => :bad_network
  "network delay 0"                        => :bad_network
  "network repeat"                         => :bad_network
}

test "comments, blank lines and extra spaces are ignored" {
  expect parse("// Two people.\n\npeople ann bo\r\n \tann:   undo  // nothing yet\n") == Script {
    people: ["ann", "bo"],
    lines: [Line { text: "ann: undo", command: :act(0, :undo_latest(1)) }],
  }
}

test "a script begins with different people, and a mistake has its line number" {
  expect parse(each("", "people", "show")) fails Mistake { line_number: 1, problem: :no_people }
  expect parse("\npeople ann ann") fails Mistake { line_number: 2, problem: :repeated_person }
}

test "a script's waits can't add up to more than 2^56 ticks" {
  longest = "people ann\nwait {(1 << 56) - 1}\nwait 1"
  expect parse(longest).lines.size == 2
  expect parse("{longest}\nwait 1") fails Mistake { line_number: 4, problem: :bad_wait }
}

test "a gesture's number comes after the last # of its name" {
  expect parse("people a a#1\na: undo a#1#2").lines[0].command
    == :act(0, :undo(GestureName { author: 1, number: 2 }))
}

test "a person whose name is a number isn't taken for a count" {
  expect parse("people 2\n2: undo 2\n2: undo 2#1").lines.map(line => line.command)
    == [:act(0, :undo_latest(2)), :act(0, :undo(GestureName { author: 0, number: 1 }))]
}

test "a gesture keeps its words as they were written, without the comment or extra spaces" {
  expect command("ann:  move\t@pair  by +1 02 // oops") == :act(
    0,
    :gesture(:change([:group("pair")], :move_by(Point { x: 1, y: 2 })), "move @pair by +1 02"),
  )
}
