// In a crowd, everyone would send the same events to all who are behind. So once a node has sent
// its ration in a round of gossip, it answers only the peer whose turn it is.
import ./gestures { Person }

// More people than this are a crowd.
const small_meeting = 8

pub const events_per_round = 1024

// A prime, so that every peer gets a turn, and a large one, so that news spreads far each round.
const turn_stride = 1_000_003

// `run` rations. `invent` answers in full, since rationing would change what has arrived, and so
// which script a seed gives.
pub type Answering = rationed_in_crowds | in_full

// How much one node has used since it last started.
pub type Ration {
  owner: Person,
  people: Size,
  rounds: Size = 0,  // How often the node has gossiped.
  spent: Size = 0,   // How many events it has sent in answers since it last did.
}

pub fn Ration.new(owner: Person, people: Size) -> Ration { Ration { owner, people } }

pub fn Ration.start_round(edit self) {
  @rounds += 1
  @spent = 0
}

pub fn Ration.spend_one(edit self) { @spent += 1 }

pub fn Ration.may_answer(self, peer: Person, answering: Answering) -> Bool {
  answering is :in_full
    or @people <= small_meeting
    or @spent < events_per_round
    or peer == @whose_turn()
}

fn Ration.whose_turn(self) -> Person { (@owner + @rounds * turn_stride) % @people }
