// Who may do what. Every handler but those for accounts begins with `permit`.
import error
import ./state { Role, State }

pub type Action =
  | see_plans
  | see_counts
  | count
  | select
  | reread
  | rule
  | manage_team
  | certify
  | audit
  | withdraw_audits
  | propose_amendment
  | decide_amendment
  | open_season
  | move_last_day

table may(role: Role, action: Action) -> Bool {
  _                                   | :see_plans                    => true
  // A reviewer sees no fish at all, so that the second reading is blind.
  :counter or :biologist or :manager  | :see_counts                   => true
  :counter                            | :count                        => true
  :reviewer or :biologist or :manager | :select                       => true
  :reviewer                           | :reread                       => true
  :biologist                          | :rule or :propose_amendment   => true
  :biologist or :manager              | :audit                        => true
  :manager                            | :withdraw_audits              => true
  :manager                            | :certify or :decide_amendment => true
  :manager                            | :manage_team or :open_season  => true
  :manager                            | :move_last_day                => true
  _                                   | _                             => false
}

// In a change, pass `tx.user_id`, so that a proof of the rules knows who was checked.
pub fn permit(state: State, user_id: Str, action: Action) {
  claim if state.role_of(user_id) is none { fails }
  claim if state.role_of(user_id) == :reviewer and action is :see_counts { fails }

  role =
    state.role_of(user_id) else fail error.forbidden("Ask a manager for a role.", code: "no_role")
  if not may(role, action) {
    fail error.forbidden("A {role} can't do that.", code: "wrong_role")
  }
}
