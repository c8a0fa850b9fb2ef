// What the market pays.
import ./part
import ./sugar { Sugar }

// Everyone has tomatoes in this week, so early and late ones are worth more.
const glut_week = 18

pub data Sale { sold: Size = 0, too_small: Size = 0, cents: Size = 0 }

// The cents that a full-size tomato fetches.
pub fn price(week: Size) -> Size { 40 + 4 * (week - glut_week).abs() }

pub fn sell(tomatoes: [Sugar], week: Size) -> Sale {
  claim result.cents == price(week) * tomatoes.count(size => size >= part.full_tomato)
  claim result.sold + result.too_small == tomatoes.size

  // A full-size tomato is never worthless, and small ones never add up to anything.
  claim (result.cents > 0) == tomatoes.any(size => size >= part.full_tomato)

  sold = tomatoes.count(size => size >= part.full_tomato)
  Sale { sold, too_small: tomatoes.size - sold, cents: sold * price(week) }
}

pub fn Sale.add(edit self, other: Sale) {
  @sold += other.sold
  @too_small += other.too_small
  @cents += other.cents
}

expect [8, 18, 26].map(week => price(week)) == [80, 40, 72]
expect sell([100, 99, 100, 0], 18) == Sale { sold: 2, too_small: 2, cents: 80 }
expect sell([], 1) == Sale {}
