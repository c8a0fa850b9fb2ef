// What a part can still come to before the season ends. `week` is the one that's about to pass.
import ./part { Cluster, Part, Shoot }
import ./season
import ./vine

// The week in which a cluster of this age will be picked. It's none if the season ends first.
pub fn picking_week(age: Size, week: Size) -> Size? {
  ripe_week = week + part.ripening_weeks - 1 - age
  if ripe_week <= season.weeks { ripe_week } else { none }
}

test picking_week {
  0, 20 => 26
  0, 21 => none
  6, 26 => 26
  5, 26 => none
}

pub data Harvest { cluster: Cluster, week: Size }

// The next cluster to be picked this season, if there's one.
pub fn next_harvest(parts: [Part], week: Size) -> Harvest? {
  bearers = parts.filter(each => each.organ is :cluster(_))
  oldest = try bearers.max_by(each => each.age)
  :cluster(cluster) = oldest.organ else panic("these are all clusters")
  Harvest { cluster, week: try picking_week(oldest.age, week) }
}

// Whether this side shoot is still growing toward a cluster that couldn't be picked this season.
pub fn is_too_late(shoot: Shoot, week: Size) -> Bool {
  vine.weeks_to_flower(shoot) is some(wait) and picking_week(age: 0, week: week + wait) is none
}

// How many weeks a new side shoot would draw sugar for, with sugar to spare.
pub fn growing_weeks(week: Size) -> Size { min(vine.side_shoot_nodes, season.weeks_left(week)) }

// Whether a new side shoot's first leaf would come in time to make sugar, which takes until next
// week.
pub fn has_time_for_a_leaf(week: Size) -> Bool { week < season.weeks }
