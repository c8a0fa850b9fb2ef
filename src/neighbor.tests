// These check that the game is still worth playing after its numbers are changed.
import ./outlook

test "rules of thumb bring in a good crop, and neglect doesn't" {
  var all_tended = Sale {}, all_untended = Sale {}
  for seed in 0..20 {
    (tended, untended) = (takings(u32(seed)), untended_takings(u32(seed)))
    expect tended.sold >= 45 and tended.too_small == 0
    expect tended.cents - untended.cents >= 1000
    all_tended.add(tended)
    all_untended.add(untended)
  }

  expect all_untended.cents < all_tended.cents / 4
}

// Thins each cluster until the outlook shows no small tomatoes.
fn by_the_outlook(game: Season, subject: Part) -> Choice {
  if subject.organ is not :cluster(_) or prospects.picking_week(subject.age, game.week) is none {
    return rule_of_thumb(subject, game.week)
  }

  is_overloaded = outlook.forecasts(game).any(ahead => ahead.sale.too_small > 0)
  if is_overloaded and subject.can_thin() { :thin } else { :keep }
}

fn prune_by_the_outlook(edit game: Season) {
  while game.plant.question() is some(at) {
    game.tend(at, by_the_outlook(game, game.plant.parts[at]))
  }
}

test "a player who goes by the outlook earns more than the neighbor, over ten seasons" {
  seeds = List.filled_by(10, seed => u32(seed))
  expect seeds.sum(seed => play(seed, prune_by_the_outlook).cents)
    > seeds.sum(seed => takings(seed).cents)
}
