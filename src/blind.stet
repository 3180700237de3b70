// Proves what the three replies that a reviewer gets about hours can depend on. Each proof takes
// any two states, so it covers every other count too. Nothing calls this code.
part of rereads

// The same hours in the same order, with the same water and stakes. Their weights may differ,
// and so may which of them are audits.
spec fn look_alike(one: [Candidate], other: [Candidate]) -> Bool {
  one.size == other.size and every i in 0..one.size {
    one[i].index == other[i].index
      and one[i].water == other[i].water
      and one[i].priority.stake == other[i].priority.stake
  }
}

pub fn queue_tells_only_order_and_stakes(
  one: State,
  other: State,
  name: Name,
  season: Season,
  now: Moment,
) -> ProofOnly<Bool> {
  claim result

  waiting = priority.ranked(one.sheet(name, season, now))
    .filter(candidate => candidate.is_selected or one.is_audit_waiting(name, candidate.index))
  other_waiting = priority.ranked(other.sheet(name, season, now))
    .filter(candidate => candidate.is_selected or other.is_audit_waiting(name, candidate.index))
  (reply, other_reply) = (queue(one, name, season, now), queue(other, name, season, now))
  spec listed = task_list(season, waiting)
  spec other_listed = task_list(season, other_waiting)
  prove if look_alike(waiting, other_waiting) {
    every i in 0..waiting.size { listed.hours[i] == other_listed.hours[i] }
  }

  proof_only(not look_alike(waiting, other_waiting) or identical(reply, other_reply))
}

type Answer<T> = replied(T) | refused(error.Error)

fn answer<T>(handle: fn() -> T fails error.Error) -> Answer<T> {
  :replied(handle() catch refusal { return :refused(refusal) })
}

spec fn have_same_plans(one: State, other: State) -> Bool {
  identical(one.seasons, other.seasons) and identical(one.certificates, other.certificates)
}

pub fn selection_tells_only_order_and_stakes(
  edit one: State,
  edit other: State,
  tx: Tx,
  name: Name,
  season: Season,
  new: NewSelection,
) -> ProofOnly<Bool> fails nothing {
  claim result

  chosen = choose(one, name, season, :selection, new, tx.now) catch _ { List<Candidate>() }
  other_chosen = choose(other, name, season, :selection, new, tx.now) catch _ { List<Candidate>() }
  spec are_alike = have_same_plans(one, other) and look_alike(chosen, other_chosen)
  reply = answer(() => make_selection(edit one, tx, name, season, new))
  other_reply = answer(() => make_selection(edit other, tx, name, season, new))
  proof_only(not are_alike or identical(reply, other_reply))
}

// How far an hour and its audit have come, without any of their fish.
fn stage(state: State, at: Place) -> (Status, AuditStatus?) {
  (
    state.hour(at.name, at.index).status(),
    state.audit(at.name, at.index).map(audit => audit.status()),
  )
}

fn has_second_reading(state: State, at: Place) -> Bool {
  state.hour(at.name, at.index) is :reread(_, _)
    or state.audit(at.name, at.index) is some(:agreed(_) | :disputed(_))
}

// So the reply can say whether the two readings agree, but only once the second has been recorded.
pub fn reread_tells_only_the_status(
  edit one: State,
  edit other: State,
  tx: Tx,
  at: Place,
  new: NewReread,
) -> ProofOnly<Bool> fails nothing {
  claim result

  (name, index) = (at.name, at.index)
  were_alike = stage(one, at) == stage(other, at)
    and one.has_counted(tx.user_id, name, index) == other.has_counted(tx.user_id, name, index)
  reply = answer(() => take_reread(edit one, tx, at, new))
  other_reply = answer(() => take_reread(edit other, tx, at, new))
  are_alike = stage(one, at) == stage(other, at)
  is_final = has_second_reading(one, at) and has_second_reading(other, at)
  proof_only(not were_alike or identical(reply, other_reply) or (is_final and not are_alike))
}
