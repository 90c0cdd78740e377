import random
import ./gestures { Change, Point, Value }
import ./network { Conditions }

// Adds the box anew, since a gesture may only change a shape that its author has.
fn Cluster.paint(edit self, person: Person, color: Str) {
  values: List<Value> = [:position(Point { x: 0, y: 0 }), :color(color), :group(none)]
  changes = values.map(value => Change { shape: "box", value, origin: :add })
  expect @act(person, :make(Frozen.of(changes), "add box at 0 0 {color}")) is not none
}

fn Cluster.colors(self) -> List<Text> {
  List.filled_by(@machines.size, person => {
    node = @node(person) else return "down"
    if node.replica.canvas.visible("box", :color)?.value is some(:color(color)) {
      color
    } else {
      "-"
    }
  })
}

test "a gesture reaches everyone over a very bad network" (seed: Int) {
  var cluster = Cluster(3)
  cluster.reseed(seed)
  cluster.set_conditions(Conditions { loss: 80, repeat: 50, delay: 7 })
  cluster.paint(0, "red")
  cluster.settle()
  expect cluster.colors() == ["red", "red", "red"]
}

test "a gesture that was saved but not sent goes out after the restart" {
  var cluster = Cluster(2)
  cluster.paint(0, "red")
  cluster.crash(0)
  cluster.settle()
  expect cluster.colors() == ["down", "-"]

  cluster.restart(0)
  cluster.settle()
  expect cluster.colors() == ["red", "red"]
}

test "a node catches up on what it missed while it was down" {
  var cluster = Cluster(2)
  cluster.crash(1)
  cluster.paint(0, "red")
  cluster.tick()
  cluster.restart(1)
  expect cluster.colors() == ["red", "-"]

  cluster.settle()
  expect cluster.colors() == ["red", "red"]
}

test "each side of a split settles by itself, and they agree once it heals" {
  var cluster = Cluster(3)
  cluster.split([2])
  cluster.paint(0, "red")
  cluster.paint(2, "blue")
  cluster.settle()
  expect cluster.colors() == ["red", "red", "blue"]

  cluster.heal()
  cluster.settle()
  expect cluster.colors() == ["blue", "blue", "blue"]
}

type ShortDelay = Int where 1 <= it <= 40

test "skipping quiet ticks changes nothing" (seed: Int, delay: ShortDelay, waits: [u8; 6]) {
  var skipping = Cluster(3)
  skipping.reseed(seed)
  skipping.set_conditions(Conditions { loss: 50, repeat: 20, delay })
  for turn, ticks in waits {
    skipping.paint(turn % 3, "gray{turn}")
    var stepping = copy skipping
    if turn % 2 == 0 {
      skipping.wait(ticks)
      for _ in 0..ticks { stepping.tick() }
    } else {
      skipping.settle()
      while not (stepping.network.is_idle() and stepping.is_in_step()) { stepping.tick() }
    }

    expect skipping.machines == stepping.machines and skipping.network.now == stepping.network.now
    expect skipping.network.traffic == stepping.network.traffic
  }
}

// Lets one round of gossip pass, and returns how many messages were sent in it.
fn Cluster.gossip_once(edit self) -> Int {
  before = @network.traffic.sent
  @wait(2 * @network.conditions.delay)
  @network.traffic.sent - before
}

// Messages that are waiting or on their way are what fills memory.
test "what a node sends in a round doesn't grow with how many people are behind" {
  set_time_limit(120s)
  var rng = random.new(each(0..8))
  (people, actions) = (Size(80 + rng.below(40)), 600)
  var cluster = Cluster(people)
  cluster.set_conditions(Conditions {
    loss: 30 * rng.below(2),
    repeat: 20 * rng.below(2),
    delay: 1 + rng.below(3),
  })

  // Some fall behind across a split, some while they're down, and all while messages travel.
  cluster.wait(rng.below(3))
  cluster.split(List.filled_by(rng.below(people), _ => rng.below(people)))
  for _ in 0..actions { cluster.paint(rng.below(people), "red") }
  for _ in 0..rng.below(people) { cluster.crash(rng.below(people)) }
  for round in 0..6 {
    if round == 2 { cluster.heal() }
    if round == 3 {
      for person in 0..people { cluster.restart(person) }
    }

    expect cluster.gossip_once() <= people * 10 * actions
  }

  cluster.settle()
  expect cluster.machines.all(machine => machine is :up(node) and node.progress().sum() == actions)
}
