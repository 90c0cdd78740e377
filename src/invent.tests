test "a made-up script runs with no refusals, and ends in agreement" (seed: Int) {
  output = session.run(script.parse(script_text(seed, each(2, 7), 60)))
  expect not output.contains("refused") and not output.contains("is down")
  expect output.contains("The boards agree.")
}

test "a long script has every kind of gesture and fault" {
  text = script_text(1, 3, 500)
  for word in ["add", "move", "color", "group", "ungroup", "delete", "undo", "redo"] {
    expect text.contains(": {word}")
  }

  for word in ["crash", "restart", "split", "heal", "wait"] { expect text.contains("\n{word}") }
}

test "the seed decides the script" {
  expect script_text(1, 3, 20) == script_text(1, 3, 20)
  expect script_text(1, 3, 20).lines()[2..] != script_text(2, 3, 20).lines()[2..]
}

test "a crowd's script runs with no refusals too" {
  output = session.run(script.parse(script_text(each(1, 2), 30, 200)))
  expect not output.contains("refused") and output.contains("The boards agree.")
}
