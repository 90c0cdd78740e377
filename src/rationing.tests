// Returns how many people a node may still answer in a round, once it has sent this many events.
fn still_answered(people: Size, spent: Size, answering: Answering) -> Int {
  var ration = Ration(0, people)
  ration.start_round()
  for _ in 0..spent { ration.spend_one() }
  List.filled_by(people, peer => ration.may_answer(peer, answering)).count(may => may)
}

test still_answered {
  8, 1024, :rationed_in_crowds => 8
  9, 1023, :rationed_in_crowds => 9
  9, 1024, :rationed_in_crowds => 1
  9, 1024, :in_full            => 9
}
