// What the log says about a reversal. `Traverse.undo` judges the entry's type and its fuel.
part of state

// ## What it has to say

spec fn tank_level_in(event: Event) -> Int? {
  match event {
    :tank_level(level) => level.liters
    :arrival(arrival) => try arrival.tank_liters
    :progress(progress) => try progress.tank_liters
    else => none
  }
}

// What the books have in the tanks or the depot that an event measures, if it measures either.
spec fn fuel_measured_by(event: Event, traverse: Traverse) -> Int? {
  if event is :depot_level(level) { return traverse.books.stock_at(level.depot) }
  if tank_level_in(event) is none { none } else { traverse.books.carried }
}

// Whether `later` measures the fuel that `earlier` supplied, burned or delivered.
spec fn settles(later: Event, earlier: Event) -> Bool {
  if earlier is :supply(supply) and supply.depot is some(depot) {
    later is :depot_level(level) and level.depot == depot
  } else {
    earlier is :supply(_) | :burn(_) | :delivery(_) and tank_level_in(later) is not none
  }
}

// This reads the entries themselves, so it doesn't share a mistake in the indexes.
spec fn State.allows_reversal(self, id: Str, number: Int) -> Bool {
  earlier = @log.row((id, number)) else return false
  every other: Int {
    if @log.row((id, other)) is some(entry) {
      not (entry.event is :reversal(reversal) and reversal.entry == number)
        and not (other > number and settles(entry.event, earlier.event))
    }
  }
}

// ## Looking it up

// A log may have a million entries, so a reversal doesn't search it.
data EntryIndexes {
  reversed: store.Index<(Text, Int)>,         // reversals, by the key of the entry that they name
  tanks_measured: store.Index<Text>,          // entries that have a tank level, by traverse
  depot_measured: store.Index<(Text, Text)>,  // depot levels, by traverse and depot
}

EntryIndexes is store.Indexes<(Text, Int), Entry> {
  fn add_keys(edit self, key: (Text, Int), entry: Entry) {
    if entry.event is :reversal(reversal) { @reversed.add((key.0, reversal.entry)) }
    if measures_tanks(entry.event) { @tanks_measured.add(key.0) }
    if entry.event is :depot_level(level) { @depot_measured.add((key.0, level.depot)) }
  }
}

fn measures_tanks(event: Event) -> Bool {
  claim result == (tank_level_in(event) is not none)

  match event {
    :tank_level(_) => true
    :arrival(arrival) => arrival.tank_liters is not none
    :progress(progress) => progress.tank_liters is not none
    else => false
  }
}

fn State.are_tanks_measured_after(self, id: Str, number: Int) -> Bool {
  claim result == any later: Int {
    later > number and @log.row((id, later)) is some(entry) and measures_tanks(entry.event)
  }

  levels = @log.all_with_key(it => it.tanks_measured, id)
  levels.reversed().limit(1).keys() is [(_, last)] and last > number
}

fn State.is_depot_measured_after(self, id: Str, depot: Str, number: Int) -> Bool {
  claim result == any later: Int {
    later > number
      and @log.row((id, later))?.event is some(:depot_level(level))
      and level.depot == depot
  }

  levels = @log.all_with_key(it => it.depot_measured, (id, depot))
  levels.reversed().limit(1).keys() is [(_, last)] and last > number
}

fn State.times_reversed(self, id: Str, number: Int) -> Int {
  @log.count_by(it => it.reversed, (id, number))
}

// The earlier event that a reversal would undo, or none for any other event.
fn State.undone_by(self, id: Str, event: Event) -> Event? {
  claim if event is :reversal(reversal) {
    succeeds == @allows_reversal(id, reversal.entry)
      and if succeeds { result == @log.row((id, reversal.entry))?.event }
  } else {
    succeeds and result is none
  }

  :reversal(reversal) = event else return none
  earlier = @log.get((id, reversal.entry)) else fail Refusal.unknown_entry
  if @times_reversed(id, reversal.entry) > 0 { fail Refusal.not_reversible }

  // A measurement has put the fuel right, and a correction would do so a second time.
  is_measured_since = match earlier.event {
    :supply(supply) if supply.depot is some(depot) =>
      @is_depot_measured_after(id, depot, reversal.entry)
    :supply(_) | :burn(_) | :delivery(_) => @are_tanks_measured_after(id, reversal.entry)
    else => false
  }

  if is_measured_since { fail Refusal.not_reversible }

  earlier.event
}
