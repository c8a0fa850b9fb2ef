// The grower next door, who has the same weather and goes by rules of thumb. Their takings are the
// score to beat.
import ./market { Sale }
import ./part { Choice, Part }
import ./prospects
import ./season { Season }

pub const flowers_per_cluster = 3
const last_week_for_shoots = 15

pub fn takings(seed: u32) -> Sale { play(seed, prune) }

// What the vine earns if nobody prunes it.
pub fn untended_takings(seed: u32) -> Sale { play(seed, (edit game) => game.keep_the_rest()) }

// `answer_all` has to leave no part waiting, or the week would never pass.
fn play(seed: u32, answer_all: fn(edit Season)) -> Sale {
  var game = Season.new(seed)
  while not game.is_over() {
    answer_all(edit game)
    game.pass_week()
  }

  game.takings
}

// Answers all of this week's questions as the neighbor would.
pub fn prune(edit game: Season) {
  while game.plant.question() is some(at) {
    game.tend(at, rule_of_thumb(game.plant.parts[at], game.week))
  }
}

pub fn rule_of_thumb(subject: Part, week: Size) -> Choice {
  match subject.organ {
    :leaf(_) if subject.age > 0 => :pinch
    :shoot(_) if week > last_week_for_shoots => :pinch
    :cluster(_) if prospects.picking_week(subject.age, week) is none => :pinch
    :cluster(cluster) if cluster.tomatoes.size > flowers_per_cluster => :thin
    else => :keep
  }
}
