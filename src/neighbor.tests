// These check that the game is still worth playing after its numbers are changed.

test "rules of thumb bring in a good crop, and neglect doesn't" {
  var all_tended = Sale {}, all_untended = Sale {}
  for seed in 0..20 {
    (tended, untended) = (takings(u32(seed)), untended_takings(u32(seed)))
    expect tended.sold >= 45 and tended.too_small == 0
    expect tended.cents - untended.cents >= 1000
    all_tended.add(tended)
    all_untended.add(untended)
  }

  expect all_untended.cents < all_tended.cents / 4
}
