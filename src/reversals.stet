// What the log says about a reversal. `Traverse.apply` judges the entry's type and its fuel.
part of state

// A log may have a million entries, so a reversal doesn't search it.
data EntryIndexes {
  reversed: store.Index<(Text, Int)>,  // reversals, by the key of the entry that they name
  tanks_measured: store.Index<Text>,   // entries that have a tank level, by traverse
}

EntryIndexes is store.Indexes<(Text, Int), Entry> {
  fn add_keys(edit self, key: (Text, Int), entry: Entry) {
    if entry.event is :reversal(reversal) { @reversed.add((key.0, reversal.entry)) }
    if measures_tanks(entry.event) { @tanks_measured.add(key.0) }
  }
}

fn measures_tanks(event: Event) -> Bool {
  claim result == (tank_level_in(event) is not none)

  match event {
    :tank_level(_) => true
    :arrival(arrival) => arrival.tank_liters is not none
    :progress(progress) => progress.tank_liters is not none
    else => false
  }
}

// The number of the last entry that has a tank level.
fn State.last_measured(self, id: Str) -> Int? {
  claim if result is some(last) {
    @log.row((id, last)) is some(entry) and measures_tanks(entry.event)
  }

  claim every number: Int {
    if @log.row((id, number)) is some(entry) and measures_tanks(entry.event) {
      result is some(last) and number <= last
    }
  }

  [(_, last)] =
    @log.all_with_key(it => it.tanks_measured, id).reversed().limit(1).keys() else return none
  last
}

fn State.times_reversed(self, id: Str, number: Int) -> Int {
  @log.count_by(it => it.reversed, (id, number))
}

spec fn tank_level_in(event: Event) -> Int? {
  match event {
    :tank_level(level) => level.liters
    :arrival(arrival) => try arrival.tank_liters
    :progress(progress) => try progress.tank_liters
    else => none
  }
}

// What the books have in the tanks or the depot that an event measures, if it measures either.
spec fn fuel_measured_by(event: Event, traverse: Traverse) -> Int? {
  if event is :depot_level(level) { return traverse.books.stock_at(level.depot) }
  if tank_level_in(event) is none { none } else { traverse.books.carried }
}

// This reads the entries themselves, so it doesn't share a mistake in the indexes.
spec fn State.allows_reversal(self, id: Str, number: Int) -> Bool {
  earlier = @log.row((id, number)) else return false
  every other: Int {
    if @log.row((id, other)) is some(entry) {
      not (entry.event is :reversal(reversal) and reversal.entry == number)
        and if other > number and earlier.event is :burn(_) | :delivery(_) {
          tank_level_in(entry.event) is none
        }
    }
  }
}

// The earlier event that a reversal would undo, or none for any other event.
fn State.undone_by(self, id: Str, event: Event) -> Event? {
  claim if event is :reversal(reversal) {
    succeeds == @allows_reversal(id, reversal.entry)
      and if succeeds { result == @log.row((id, reversal.entry))?.event }
  } else {
    succeeds and result is none
  }

  :reversal(reversal) = event else return none
  earlier = @log.get((id, reversal.entry)) else fail Refusal.unknown_entry
  if @times_reversed(id, reversal.entry) > 0 { fail Refusal.not_reversible }

  // A tank level has found any fuel that never left the tanks, and it mustn't be counted twice.
  is_measured_since = @last_measured(id) is some(last) and last > reversal.entry
  if is_measured_since and earlier.event is :burn(_) | :delivery(_) { fail Refusal.not_reversible }

  earlier.event
}
