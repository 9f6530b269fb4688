// Divides one receipt's units among the open promises that it reaches.
import ./matching { Units }

// An open promise, by its position among the deliveries. `room` is the good units that would make
// it full. Those that are `firm` weren't cancelled by the due date.
pub data Opening { at: Int, room: Units, firm: Units } where firm <= room

// What each of the openings takes of `units` good ones. All their firm units are filled in turn,
// and only then the cancelled ones.
pub fn portions(openings: [Opening], units: Units) -> List<Units> {
  var taken = List<Units>(), left = units
  for opening in openings {
    part = min(left, opening.firm)
    taken.push(part)
    left -= part
  }

  for i, opening in openings {
    part = min(left, opening.room - opening.firm)
    taken[i] += part
    left -= part
  }

  taken
}

// Shares out `rejected` units in proportion to `weights`. It's the running total that's rounded up,
// so that the shares add up exactly.
pub fn shares(rejected: Units, weights: [Units]) -> List<Units> {
  total = weights.sum(weight => Int(weight))
  var borne = List<Units>(), weighed = 0, shared = 0
  for weight in weights {
    weighed += weight
    running = rejected.mul_div(weighed, total, :ceiling) else panic("the weights aren't all 0")
    borne.push(running - shared)
    shared = running
  }

  borne
}
