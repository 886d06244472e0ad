// These make states that no command does, so nothing else would notice a weaker rule.
import ./disks { Disk }
import ./panes { Area, Pane }

const a1 = Pane { column: 0, row: 0 }
const polarizer = Disk { material: :polarizer, area: Area { first: a1, last: a1 } }

fn is_allowed(before: State, after: State) -> Bool {
  var tx = saved_state.fake_tx("", Moment.epoch())
  saved_state.run_rules(before, after, edit tx)
  tx.broken_rule is none
}

fn state_after(added: Size, removed: [Int]) -> State {
  var window = Window()
  for _ in 0..added { _ = window.add(polarizer) }
  for id in removed { _ = window.remove(id) }
  State { window }
}

test "a removed disk's number can't be brought back, or made free again" {
  before = state_after(added: 2, removed: [2])
  expect is_allowed(before, state_after(added: 3, removed: [2]))
  expect is_allowed(before, state_after(added: 2, removed: [1, 2]))
  expect not is_allowed(before, state_after(added: 2, removed: []))
  expect not is_allowed(before, state_after(added: 1, removed: []))
  expect not is_allowed(before, State {})
}

test "a window that was saved with no record of its beginning has begun if it ever had a disk" {
  expect not state_after(added: 0, removed: []).has_begun()
  expect state_after(added: 1, removed: each([], [1])).has_begun()
}

test "a challenge can't be skipped or posted again" {
  challenge = each(1..=7)
  expect is_allowed(State { challenge: 4 }, State { challenge }) == (challenge is 4 | 5)
}
