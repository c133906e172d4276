// What the log says about a reversal. `Traverse.apply` judges the entry's type and its fuel.
part of state

// A log may have a million entries, so a reversal doesn't search it.
data EntryIndexes {
  reversed: store.Index<(Text, Int)>,  // reversals, by the key of the entry that they name
  tanks_measured: store.Index<Text>,   // entries that have a tank level, by traverse
}

EntryIndexes is store.Indexes<(Text, Int), Entry> {
  fn add_keys(edit self, key: (Text, Int), entry: Entry) {
    if entry.event is :reversal(reversal) { @reversed.add((key.0, reversal.entry)) }
    if measures_tanks(entry.event) { @tanks_measured.add(key.0) }
  }
}

fn measures_tanks(event: Event) -> Bool {
  match event {
    :tank_level(_) => true
    :arrival(arrival) => arrival.tank_liters is not none
    :progress(progress) => progress.tank_liters is not none
    else => false
  }
}

fn State.has_tank_level_after(self, id: Str, number: Int) -> Bool {
  @log.all_with_key(it => it.tanks_measured, id).after((id, number)).count() > 0
}

fn State.times_reversed(self, id: Str, number: Int) -> Int {
  @log.count_by(it => it.reversed, (id, number))
}

// The earlier event that a reversal would undo, or none for any other event.
fn State.undone_by(self, id: Str, event: Event) -> Event? {
  :reversal(reversal) = event else return none
  earlier = @log.get((id, reversal.entry)) else fail Refusal.unknown_entry
  if @times_reversed(id, reversal.entry) > 0 { fail Refusal.not_reversible }

  // A tank level has found any fuel that never left the tanks, and it mustn't be counted twice.
  if earlier.event is :burn(_) | :delivery(_) and @has_tank_level_after(id, reversal.entry) {
    fail Refusal.not_reversible
  }

  earlier.event
}
