// The gestures that have set one property of one shape. It keeps them all in order, since
// withdrawing one uncovers whatever lies beneath.
import ./gestures { GestureId }

// A gesture, and the position of one of its changes.
pub data Source { by: GestureId, at: Size }

pub type Register { sources: List<Source> = [] }
  // They're in the order of their gestures, whatever order they arrived in.
  claim every j in 0..@sources.size {
    every i in 0..j { @sources[i].by < @sources[j].by }
  }

pub fn Register.new() -> Register { Register {} }

// Returns the position of the gesture's change to this property, if the gesture is here.
pub spec fn Register.position(self, id: GestureId) -> Size? {
  @sources.first_where(source => source.by == id)?.at
}

// Returns false if the gesture was here already.
pub fn Register.add(edit self, source: Source) -> Bool {
  claim result == ((old self).position(source.by) is none)
  claim every id: GestureId {
    @position(id) == if result and id == source.by { source.at } else { (old self).position(id) }
  }

  // Most gestures arrive in order, and need no search.
  if @sources.last() is some(last) and last.by >= source.by {
    at = @sources.partition_point(each => each.by < source.by)
    if @sources[at].by == source.by { return false }
    @sources.insert(at, source)
  } else {
    @sources.push(source)
  }

  true
}

pub fn Register.remove(edit self, id: GestureId) {
  claim every other: GestureId {
    @position(other) == if other == id { none } else { (old self).position(other) }
  }

  at = @sources.partition_point(each => each.by < id)
  if @sources.get(at)?.by == id { @sources.remove(at) }
}

// Returns the latest that hasn't been withdrawn.
pub fn Register.standing(self, withdrawn: Set<GestureId>) -> Source? {
  claim if result is some(winner) {
    @position(winner.by) == winner.at and not withdrawn.has(winner.by)
  }

  claim every id: GestureId {
    if @position(id) is not none and not withdrawn.has(id) {
      result is some(winner) and id <= winner.by
    }
  }

  @sources.last_where(source => not withdrawn.has(source.by))
}
