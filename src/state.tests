// These tests break each rule in `State.rules` on purpose. The routes never do, so nothing else
// would notice if a rule were weakened or removed.
import ./samples { sample_plan }

// Returns whether the rules let `user_id` make this edit to `before`.
fn is_allowed(before: State, user_id: Str, make_edit: fn(edit State, edit Tx)) -> Bool {
  var after = copy before, tx = saved_state.fake_tx(user_id, Moment.epoch())
  make_edit(edit after, edit tx)
  saved_state.run_rules(before, after, edit tx)
  tx.broken_rule is none
}

test "a member creates at most 100 traverses" {
  for count in [100, 101] {
    allowed = is_allowed(State {}, "ann", (state, tx) => {
      for _ in 0..count { _ = state.create(edit tx, "Pole", sample_plan()) }
    })

    expect allowed == (count == 100)
  }
}
