import ./helpers { short_name, wild_vine }
import ./vine { Vine }

// A part's lane, initial and height, such as "<L7" for a leaf on the left.
fn label(one: Part) -> Text { "{["<", "", ">"][Int(one.place.lane)]}{short_name(one)}" }

// The parts that this step leads to, if it's taken up to `count` times.
fn visits(plant: Vine, step: Step, count: Size) -> List<Text> {
  var arrow: Size? = none, labels = List<Text>()
  for _ in 0..count {
    at = destination(plant.parts, arrow, step) else break
    labels.push(label(plant.parts[at]))
    arrow = at
  }

  labels
}

fn position(plant: Vine, wanted: Str) -> Size {
  plant.parts.find_where(one => label(one) == wanted) else panic("the vine has no {wanted}")
}

test "a walk goes up, and from left to right, and ends at the tip" {
  expect visits(wild_vine(5), :next, 99).join(" ")
    == "L1 L2 L3 >S3 L4 C4 >L4 L5 C5 >L5 <S6 L6 >C6 <L7 L7 C7 >L7 <L8 L8 C8 S0"
}

test "walking back visits the same parts in reverse" {
  plant = wild_vine(each(0, 5, 25))
  expect visits(plant, :previous, 99) == visits(plant, :next, 99).reversed()
}

test "the clusters come round again, if there are any" {
  expect visits(wild_vine(5), :next_cluster, 7).join(" ") == "C4 C5 >C6 C7 C8 C4 C5"
  expect visits(wild_vine(1), :next_cluster, 2).join(" ") == "C4 C4"
  expect visits(wild_vine(0), :next_cluster, 2).is_empty()
}

test "the next cluster is the first one beyond the arrow" {
  plant = wild_vine(5)
  (from, to) = each(("L5", "C5"), (">L5", ">C6"), ("S0", "C4"))
  expect destination(plant.parts, position(plant, from), :next_cluster) == position(plant, to)
}

test "a walk passes over what's been pinched" {
  var plant = wild_vine(3)
  for cut in ["L2", ">S3", "S0"] { plant.tend(position(plant, cut), :pinch) }
  expect visits(plant, :next, 99).join(" ") == "L1 L3 L4 C4 L5 C5 <S6 L6"
}

test "after a side shoot is pinched, the next part isn't one that was on it" {
  var plant = wild_vine(3)
  for cut in ["L4", "C4"] { plant.tend(position(plant, cut), :pinch) }
  (before, shoot) = (copy plant.parts, position(plant, ">S3"))
  expect destination(before, shoot, :next) == position(plant, ">L4")
  plant.tend(shoot, :pinch)
  expect next_survivor(before, shoot, plant.parts) == position(plant, "L5")
}
