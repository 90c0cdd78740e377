// What people do to a whiteboard. A gesture is a bundle of changes to the properties of shapes.

// A person's index in the list of people, which every node knows. Each person has one node.
pub type Person = Size

// `time` is a Lamport time, and `number` counts the author's gestures from 1. Ids compare by time
// first, so the greater of two is the later gesture.
pub data GestureId { time: Int, author: Person, number: Int }

pub GestureId is Ordered

pub data Point { x: Int, y: Int }

// Deleting a shape sets a property like any other, so that it can be undone like any other.
pub type Property = position | color | group | deletion

pub type Value = position(Point) | color(Text) | group(Text?) | deleted

pub fn Value.property(self) -> Property {
  match self {
    :position(_) => :position
    :color(_) => :color
    :group(_) => :group
    :deleted => :deletion
  }
}

// A name can be added more than once. So a value either comes from an add, or from an edit that was
// made on one particular add.
pub type Origin = add | edit_of(GestureId)

pub data Change { shape: Text, value: Value, origin: Origin }

// `words` is what the author asked for, such as "move @pair by 1 1", which the changes don't tell.
// The changes are shared by every node that has the gesture.
// One undo may withdraw several gestures, a step for each. `joins_last` marks all but the first.
pub type Step = made(changes: Frozen<List<Change>>, words: Text) | undone(joins_last: Bool) | redone

// An action has no author apart from its gesture's, so it can't undo another person's gesture.
pub data Action { gesture: GestureId, step: Step }

pub spec fn sets_each_property_once(changes: [Change]) -> Bool {
  every first in changes {
    every second in changes {
      if first.shape == second.shape and first.value.property() == second.value.property() {
        first == second
      }
    }
  }
}

// Whether the changes add the shape, with a position, a color and a group.
pub spec fn adds_shape(changes: [Change], shape: Text) -> Bool {
  every property: Property {
    property == :deletion or any change in changes {
      change.shape == shape and change.value.property() == property and change.origin == :add
    }
  }
}
