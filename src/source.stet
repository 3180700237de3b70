// The hours that an estimate rests on.
import sha256
import ./fish { Figure, Passage, Value }
import ./season { HourIndex }

// An observed hour, with the figures that it had at some moment.
pub data Source { index: HourIndex, fish: List<Figure> }

// Whether the hour, which has this value now, is still observed and near its old figures.
pub fn Source.holds(self, now: Value?) -> Bool {
  now is some(value)
    and value.basis is :observed
    and every species, then in @fish { is_near(value.fish[species].passage, then) }
}

// The net is within the old range, and neither way has moved by more than that range's width.
fn is_near(now: Passage, then: Figure) -> Bool {
  moved = max((now.up - then.passage.up).abs(), (now.down - then.passage.down).abs())
  then.low.units <= 100 * now.net() <= then.high.units
    and 100 * moved <= (then.high - then.low).units
}

// It's far above any count of steps, and small enough for a client that reads JSON into floats.
pub const least_fingerprint = 1 << 48

// A number that differs, but for a chance in 2^48, if these hours or their figures do.
pub fn fingerprint(sources: [Source]) -> Int {
  claim result == 0 or result >= least_fingerprint

  if sources.is_empty() { return 0 }
  digest = sha256.sha256("{sources}").be64(0) else panic("a digest has 32 bytes")
  least_fingerprint + Int(digest >> 16)
}
