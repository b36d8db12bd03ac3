// Who may do what. Everyone who is signed in works for the firm, and may read every survey.
import error
import server/saved_state { Tx }
import ./person { Duty }
import ./state { State }
import ./survey { Seal, Stamp }

pub type Action =
  | open
  | measure
  | describe
  | check
  | send_back
  | seal
  | withdraw
  | rename
  | set_tolerance

table may(duty: Duty, action: Action) -> Bool {
  :field_crew | :open or :measure or :rename => true
  :drafter    | :describe                    => true
  :checker    | :check or :send_back         => true
  :surveyor   | :open or :send_back or :seal or :withdraw or :rename or :set_tolerance => true
  _           | _                            => false
}

// Fails with 403 unless the person making this change may take the action. It reads their duties
// inside the change, so one that has just been taken away no longer counts.
pub fn permit(state: State, tx: Tx, action: Action) -> Stamp {
  claim if succeeds { tx.members.get(tx.user_id)?.name == result.name }

  is_allowed =
    state.people.get(tx.user_id) is some(person) and person.duties.any(duty => may(duty, action))

  if not is_allowed {
    fail error.forbidden("your duties don't include that", code: "not_your_duty")
  }

  member = tx.members.get(tx.user_id) else panic("a signed-in caller is a member")
  Stamp { person: tx.user_id, name: member.name, at: tx.now }
}

// The seal of the surveyor who is making this change, with the license that they hold now.
pub fn own_seal(state: State, tx: Tx) -> Seal {
  by = permit(state, tx, :seal)
  license = state.people.get(tx.user_id)?.license else panic("a surveyor has a license")
  Seal { license, by }
}
