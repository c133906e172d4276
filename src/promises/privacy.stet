// Proves that reads reveal nothing of a traverse outside its crew. The routes for its plan, books,
// allowance and quotes get at the data only through `traverse_for`. Nothing calls this code.
part of state

type Outcome = shown(Stored) | refused(error.Error)

fn outcome_of(state: State, caller: SignedIn<Text>, id: Str) -> Outcome {
  :shown(state.traverse_for(caller, id) catch refusal { return :refused(refusal) })
}

// Adding, changing or removing a traverse makes no difference to someone outside its crew,
// whichever one they ask for. Their refusals are compared too.
pub fn hidden_traverse_changes_no_reply(
  edit state: State,
  caller: SignedIn<Text>,
  asked_id: Str,
  hidden_id: Str,
  changed: Stored?,
) -> ProofOnly<Bool> fails nothing {
  claim result

  if state.crew.has((hidden_id, caller.id)) { return proof_only(true) }

  before = outcome_of(state, caller, asked_id)
  match changed {
    some(stored) => state.traverses.put(hidden_id, stored)
    none => state.traverses.remove(hidden_id)
  }

  after = outcome_of(state, caller, asked_id)
  proof_only(identical(before, after))
}

pub type Read = traverse | crew | log(from: Text, limit: Int)

// Whatever is stored, someone outside a crew gets just the refusal that an unknown id gets.
pub fn outsider_is_told_nothing(
  state: State,
  caller: SignedIn<Text>,
  id: Str,
  asked: Read,
) -> ProofOnly<Bool> fails nothing {
  claim result

  if state.crew.has((id, caller.id)) { return proof_only(true) }

  not_found = error.not_found()
  match asked {
    :traverse => { _ = state.traverse_for(caller, id) }
    :crew => { _ = state.crew_for(caller, id) }
    :log(from, limit) => { _ = state.log_for(caller, id, from, limit) }
  } catch refusal {
    return proof_only(identical(refusal, not_found))
  }

  proof_only(false)
}
