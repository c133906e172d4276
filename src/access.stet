// Who may see a traverse, and who may do what to it.
part of state

pub type Role = planner | mechanic | leader
pub type Roles = List<Role> where 1 <= it.size <= 3, "must list 1 to 3 roles"

// A member's place in one traverse's crew.
pub data Seat { name: Text, roles: Roles }

data SeatIndexes { member: store.Index<Text> }

SeatIndexes is store.Indexes<(Text, Text), Seat> {
  fn add_keys(edit self, key: (Text, Text), _seat: Seat) { @member.add(key.1) }
}

fn State.has_role(self, member_id: Str, id: Str, role: Role) -> Bool {
  claim result == (@crew.row((id, member_id)) is some(seat) and seat.roles.has(role))

  @crew.get((id, member_id)) is some(seat) and seat.roles.has(role)
}

// Someone outside the crew gets 404, as if the traverse didn't exist.
fn State.check_crew(self, member_id: Str, id: Str) { _ = error.found(@crew.get((id, member_id))) }

fn State.check_role(self, member_id: Str, id: Str, role: Role) {
  @check_crew(member_id, id)
  if not @has_role(member_id, id, role) {
    fail error.forbidden("only a {role} may do that", code: "wrong_role")
  }
}

pub fn State.traverse_for(self, caller: SignedIn<Text>, id: Str) -> Stored {
  claim if succeeds { @crew.row((id, caller.id)) is not none }

  @check_crew(caller.id, id)
  @traverses.get(id) else panic("a crew has a traverse")
}

pub fn State.crew_for(self, caller: SignedIn<Text>, id: Str) -> List<Seat> {
  claim if succeeds { @crew.row((id, caller.id)) is not none }

  @check_crew(caller.id, id)
  @crew.all().under(id).values().sorted_by(seat => seat.name[..])
}

pub data Listed { id: Text, name: Text }

pub fn State.traverses_for(
  self,
  caller: SignedIn<Text>,
  from: Str,
  limit: Int,
) -> store.Page<Listed> {
  @crew.all_with_key(it => it.member, caller.id).page(from, limit, ((id, _), _) => {
    stored = @traverses.get(id) else panic("a crew has a traverse")
    Listed { id, name: stored.name }
  })
}

// Gives the member who has this name exactly these roles, or with none takes them off the crew.
pub fn State.set_roles(edit self, edit tx: Tx, id: Str, name: Str, roles: Roles?) {
  @check_role(tx.user_id, id, :planner)
  member = tx.members.by_name(name) else fail error.new(404, code: "unknown_member")
  match roles {
    some(given) => @crew.put((id, member.id), Seat { name: member.name, roles: given })
    none => @crew.remove((id, member.id))
  }
}
