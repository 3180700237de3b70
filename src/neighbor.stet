// The hours that a gap is estimated from, as its biologist is shown them.
import sha256
import ./fish { Figure }
import ./season { HourIndex }

// An observed hour, with the figures that it shows now. Unlike a Source's, a disputed hour's take
// in its second reading.
pub data Neighbor { index: HourIndex, fish: List<Figure> }

// It's far above any count of steps, and small enough for a client that reads JSON into floats.
pub const least_fingerprint = 1 << 48

// A number that differs, but for a chance in 2^48, if these hours or their figures do.
pub fn fingerprint(neighbors: [Neighbor]) -> Int {
  claim result == 0 or result >= least_fingerprint

  if neighbors.is_empty() { return 0 }

  // Clients hold revisions that were made from this text, so its wording can't change.
  listed = neighbors.map(one => "Source \{ index: {one.index}, fish: {one.fish} }")
  digest = sha256.sha256("[{listed.join(", ")}]").be64(0) else panic("a digest has 32 bytes")
  least_fingerprint + Int(digest >> 16)
}
