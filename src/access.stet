// Who may see a traverse, and who may do what to it.
part of state

pub type Role = planner | mechanic | leader
pub type Roles = List<Role> where 1 <= it.size <= 3, "must list 1 to 3 roles"

// A member's place in one traverse's crew.
pub data Seat { name: Text, roles: Roles }

data SeatIndexes { member: store.Index<Text> }

SeatIndexes is store.Indexes<(Text, Text), Seat> {
  fn add_keys(edit self, key: (Text, Text), _seat: Seat) { @member.add(key.1) }
}

fn State.has_role(self, member_id: Str, id: Str, role: Role) -> Bool {
  claim result == (@crew.row((id, member_id)) is some(seat) and seat.roles.has(role))

  @crew.get((id, member_id)) is some(seat) and seat.roles.has(role)
}

fn is_job_of(role: Role, event: Event) -> Bool {
  match event {
    :supply(_) => role == :planner
    :depot_level(_) | :reversal(_) => role is :planner | :mechanic
    :tank_level(_) | :pick_up(_) | :cache(_) | :burn(_) | :delivery(_) => role == :mechanic
    :arrival(_) | :progress(_) | :snow(_) | :sled(_) => role == :mechanic
    :turn(_) | :heating(_) | :detour(_) | :use_canceled(_) => role == :leader
    :use_burned(_) => role is :mechanic | :leader
  }
}

fn State.may_log(self, member_id: Str, id: Str, event: Event) -> Bool {
  @crew.get((id, member_id)) is some(seat) and seat.roles.any(role => is_job_of(role, event))
}

// Someone outside the crew gets 404, as if the traverse didn't exist.
fn State.seat_of(self, member_id: Str, id: Str) -> Seat { error.found(@crew.get((id, member_id))) }

fn wrong_role() -> error.Error {
  error.forbidden("Your role may not do that.", code: "wrong_role")
}

fn State.check_planner(self, member_id: Str, id: Str) {
  if not @seat_of(member_id, id).roles.has(:planner) { fail wrong_role() }
}

pub fn State.traverse_for(self, caller: SignedIn<Text>, id: Str) -> Stored {
  claim if succeeds { @crew.row((id, caller.id)) is not none }

  _ = @seat_of(caller.id, id)
  @traverses.get(id) else panic("a crew has a traverse")
}

pub fn State.crew_for(self, caller: SignedIn<Text>, id: Str) -> List<Seat> {
  claim if succeeds { @crew.row((id, caller.id)) is not none }

  _ = @seat_of(caller.id, id)
  @crew.all().under(id).values().sorted_by(seat => seat.name[..])
}

pub fn State.log_for(
  self,
  caller: SignedIn<Text>,
  id: Str,
  from: Str,
  limit: Int,
) -> store.Page<Entry> {
  claim if succeeds { @crew.row((id, caller.id)) is not none }

  _ = @seat_of(caller.id, id)
  @log.all().under(id).page(from, limit, (_, entry) => entry)
}

pub data Listed { id: Text, name: Text }
pub Listed is Json

pub fn State.traverses_for(
  self,
  caller: SignedIn<Text>,
  from: Str,
  limit: Int,
) -> store.Page<Listed> {
  @crew.all_with_key(it => it.member, caller.id).page(from, limit, ((id, _), _) => {
    stored = @traverses.get(id) else panic("a crew has a traverse")
    Listed { id, name: stored.name }
  })
}

// Gives the member who has this name exactly these roles, or with none takes them off the crew.
pub fn State.set_roles(edit self, edit tx: Tx, id: Str, name: Str, roles: Roles?) {
  @check_planner(tx.user_id, id)

  // A name is only a name here. `by_name` would skip one that's an unconfirmed email address.
  member = tx.members.any_by_name(name) else fail error.new(404, code: "unknown_member")
  match roles {
    some(given) => @crew.put((id, member.id), Seat { name: member.name, roles: given })
    none => if @crew.has((id, member.id)) {
      @crew.remove((id, member.id))
      tx.withhold_stored_responses(member.id)  // or a retry would still show them its entry
    }
  }
}
