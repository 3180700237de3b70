// The hours that an estimate rests on.
import ./fish { Figure, Passage, Value }
import ./season { HourIndex }

// An observed hour, with the figures that it had at some moment.
pub data Source { index: HourIndex, fish: List<Figure> }

// Whether the hour, which has this value now, is still observed and near its old figures.
pub fn Source.holds(self, now: Value?) -> Bool {
  now is some(value)
    and value.basis is :observed
    and every species, then in @fish { is_near(value.fish[species].passage, then) }
}

// The net is within the old range, and neither way has moved by more than that range's width.
fn is_near(now: Passage, then: Figure) -> Bool {
  moved = max((now.up - then.passage.up).abs(), (now.down - then.passage.down).abs())
  then.low.units <= 100 * now.net() <= then.high.units
    and 100 * moved <= (then.high - then.low).units
}
