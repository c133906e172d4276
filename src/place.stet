// Where the convoy is, and the drives that move it.
part of traverse

pub data OnLeg { leg_to: Text, km: Int }

// This is none at a waypoint.
pub fn Traverse.on_leg(self) -> OnLeg? {
  if @km == 0 { none } else { OnLeg { leg_to: @plan.legs[@here].to.name, km: @km } }
}

// This is for showing, and not for looking anything up, since a waypoint may have any name.
pub fn Traverse.position(self) -> Text {
  place = @on_leg() else return @plan.waypoint(@here).name
  "km {place.km} of the leg to {place.leg_to}"
}

// What `here` would be in a new plan, or none if that plan doesn't have the convoy's place.
fn Traverse.here_in(self, plan: Plan) -> Int? {
  here = try plan.index_of(@plan.waypoint(@here).name)
  place = @on_leg() else return here
  leg = try plan.legs.get(here)
  if leg.to.name == place.leg_to and leg.km > place.km { here } else { none }
}

// How far along a leg the convoy is, if it's on that leg or at one of its ends.
fn Traverse.km_along(self, leg: Size) -> Size? {
  if leg == @here { return @km }
  if leg + 1 == @here and @km == 0 { @plan.legs[leg].km } else { none }
}

fn Traverse.arrive(edit self, arrival: Arrival) -> Line {
  there = @index_of(arrival.waypoint)
  drive = if there > @here {
    @drive_along(there - 1, @plan.legs[there - 1].km)
  } else {
    @drive_along(there, 0)
  }

  line = @post_drive(drive, arrival.tank_liters)
  @here = there
  @km = 0
  line
}

fn Traverse.make_progress(edit self, progress: Progress) -> Line {
  leg = @index_of_leg(progress.leg_to)
  if progress.km >= @plan.legs[leg].km { fail Refusal.beyond_leg }

  line = @post_drive(@drive_along(leg, progress.km), progress.tank_liters)
  @here = leg
  @km = progress.km
  line
}

// The drive from the convoy's place to a km of a leg.
fn Traverse.drive_along(self, leg: Size, km: Size) -> Drive {
  from = @km_along(leg) else fail Refusal.not_adjacent
  if from == km { fail Refusal.not_adjacent }
  @drive_over(@plan.legs[leg]).between(from, km)
}

// The drive's calculated burn is booked as burned. Whatever else the tanks show is a difference.
fn Traverse.post_drive(edit self, drive: Drive, tank_liters: Liters?) -> Line {
  burned = burn(@plan.rates, drive, @hitched_kg(), @books.carried)
  expected = @books.carried - burned
  missing = if tank_liters is some(measured) { expected - measured } else { 0 }
  @post(Line { carried: -burned - missing, burned, difference: missing })
}
