// What the log says about a reversal. `Traverse.apply` judges the entry's type and its fuel.
part of state

// A log may have a million entries, so a reversal doesn't search it.
data EntryIndexes {
  reversed: store.Index<(Text, Int)>,  // reversals, by the key of the entry that they name
}

EntryIndexes is store.Indexes<(Text, Int), Entry> {
  fn add_keys(edit self, key: (Text, Int), entry: Entry) {
    if entry.event is :reversal(reversal) { @reversed.add((key.0, reversal.entry)) }
  }
}

fn State.times_reversed(self, id: Str, number: Int) -> Int {
  @log.count_by(it => it.reversed, (id, number))
}

// The earlier event that a reversal would undo, or none for any other event.
fn State.undone_by(self, id: Str, event: Event) -> Event? {
  :reversal(reversal) = event else return none
  earlier = @log.get((id, reversal.entry)) else fail Refusal.unknown_entry
  if @times_reversed(id, reversal.entry) > 0 { fail Refusal.not_reversible }
  earlier.event
}
