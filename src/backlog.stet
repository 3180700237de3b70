// What has to be done before a week can be certified.
import json { Json }
import ./hour { Hour }
import ./priority { Candidate }
import ./season { Week, week_of }

pub data Backlog is Json {
  hours_to_select: Int,
  hours_to_reread: Int,
  differences_to_rule: Int,
  gaps_to_rule: Int,
}

pub spec fn is_settled(hour: Hour) -> Bool {
  match hour {
    :missing | :gap(_) | :selected(_) => false
    :reread(first, second) => first.fish == second
    :counted(_) | :filled(_) | :ruled(_) | :amended(_, _) => true
  }
}

// Every hour is settled, and enough have had a second look, or else all that could have.
pub spec fn is_done(hours: [Hour], rereads_per_week: Int) -> Bool {
  every hour in hours { is_settled(hour) }
    and (hours.count(hour => hour is :reread(_, _) | :ruled(_)) >= rereads_per_week
      or not hours.any(hour => hour is :counted(_)))
}

// How many of the week's hours are decisive, and not yet selected.
pub fn decisive_to_select(ranking: [Candidate], week: Week) -> Size {
  claim (result == 0) == every candidate in ranking {
    week_of(candidate.index) != week
      or candidate.priority.stake is not :decisive
      or candidate.is_selected
  }

  ranking.count(candidate => {
    week_of(candidate.index) == week
      and candidate.priority.stake is :decisive
      and not candidate.is_selected
  })
}

pub fn Backlog.new(
  hours: [Hour],
  rereads_per_week: Size,
  decisive: Size,
  outdated: Size,
) -> Backlog {
  claim result.is_clear() == (is_done(hours, rereads_per_week) and decisive == 0 and outdated == 0)

  selected = hours.count(hour => hour is :selected(_) | :reread(_, _) | :ruled(_))
  selectable = hours.count(hour => hour is :counted(_))
  Backlog {
    hours_to_select: max(min(rereads_per_week - selected, selectable), decisive),
    hours_to_reread: hours.count(hour => hour is :selected(_)),
    differences_to_rule: hours.count(hour => hour.status() is :disputed),
    gaps_to_rule: hours.count(hour => hour is :missing | :gap(_)) + outdated,
  }
}

pub fn Backlog.is_clear(self) -> Bool {
  @hours_to_select == 0
    and @hours_to_reread == 0
    and @differences_to_rule == 0
    and @gaps_to_rule == 0
}
