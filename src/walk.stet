// The order in which a walk visits the vine's parts. An `arrow` is the position of the part that
// the walk has reached, or none before its first step.
import ./part { Part }

pub type Step = next | previous | next_cluster

// The main stem is visited at its tip, so it's left out once it's topped.
pub fn is_visited(candidate: Part) -> Bool {
  candidate.organ is not :removed and not candidate.is_topped()
}

// From the ground up, then from left to right, with a leaf before its cluster. The tip is last.
fn rank(visited: Part) -> (Bool, Int, Int, Bool) {
  place = visited.place
  (visited.is_main_stem(), place.height, Int(place.lane), visited.organ is :cluster(_))
}

// The positions of the living parts, in order.
pub fn route(parts: [Part]) -> List<Size> {
  claim every at in result { at < parts.size and is_visited(parts[at]) }
  claim every at, each in parts {
    if is_visited(each) { result.has(at) }
  }

  positions = List.filled_by(parts.size, at => Size(at))
  positions.filter(at => is_visited(parts[at])).sorted_by(at => rank(parts[at]))
}

// Where a step leads. It's none if there's nowhere to go.
pub fn destination(parts: [Part], arrow: Size?, step: Step) -> Size? {
  claim if result is some(at) { at < parts.size and is_visited(parts[at]) }

  stops = route(parts)
  match step {
    :next => beyond(stops, arrow).first()
    :previous => beyond(stops.reversed(), arrow).first()
    :next_cluster =>
      (beyond(stops, arrow) + stops).first_where(at => parts[at].organ is :cluster(_))
  }
}

// The next part that's still there `after` a choice, which may have taken several.
pub fn next_survivor(before: [Part], arrow: Size, after: [Part]) -> Size? {
  beyond(route(before), arrow).first_where(at => is_visited(after[at]))
}

fn beyond(stops: [Size], arrow: Size?) -> [Size] {
  at = arrow else return stops
  reached = stops.find(at) else panic("the arrow is always at a living part")
  stops[reached + 1..]
}
