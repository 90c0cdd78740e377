// The gestures that have set one property of one shape. It keeps them in order, however they
// arrive, since withdrawing one uncovers whatever lies beneath.
import sorted { SortedMap }
import ./gestures { GestureId }

// A gesture, and the index of one of its changes.
pub data Source { by: GestureId, at: Size }

// Most registers only ever have one gesture, which needs no memory beyond `latest`.
pub type Register { latest: Source? = none, earlier: SortedMap<GestureId, Size> = SortedMap() }
  claim @earlier.is_valid()
  claim every id: GestureId {
    if @earlier.has(id) { @latest is some(last) and id < last.by }
  }

pub fn Register.new() -> Register { Register {} }

// Returns the index of the gesture's change to this property, if the gesture is here.
pub spec fn Register.index_of(self, id: GestureId) -> Size? {
  if @latest is some(last) and last.by == id { last.at } else { @earlier.get(id) }
}

// Returns false if the gesture was here already.
pub fn Register.add(edit self, source: Source) -> Bool {
  claim result == ((old self).index_of(source.by) is none)
  claim every id: GestureId {
    @index_of(id) == if id == source.by { source.at } else { (old self).index_of(id) }
  }

  if @latest is some(last) and source.by < last.by {
    return @earlier.put(source.by, source.at) is none
  }

  last = replace(edit @latest, source) else return true
  if last.by == source.by { return false }
  _ = @earlier.put(last.by, last.at)
  true
}

pub fn Register.remove(edit self, id: GestureId) {
  claim every other: GestureId {
    @index_of(other) == if other == id { none } else { (old self).index_of(other) }
  }

  if @latest?.by == id {
    @latest = @earlier.pop_last().map(entry => Source { by: entry.key, at: entry.value })
  } else {
    _ = @earlier.remove(id)
  }
}

// Returns the latest that hasn't been withdrawn.
pub fn Register.standing(self, withdrawn: Set<GestureId>) -> Source? {
  claim if result is some(winner) {
    @index_of(winner.by) == winner.at and not withdrawn.has(winner.by)
  }

  claim every id: GestureId {
    if @index_of(id) is not none and not withdrawn.has(id) {
      result is some(winner) and id <= winner.by
    }
  }

  last = try @latest
  if not withdrawn.has(last.by) { return last }
  for entry in @earlier.iter().descending() {
    if not withdrawn.has(entry.key) { return Source { by: entry.key, at: entry.value } }
  }

  none
}
