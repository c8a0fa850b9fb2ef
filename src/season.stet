// One game: the calendar, the weather, the vine and what it has earned.
import random
import ./market { Sale }
import ./part { Choice }
import ./vine { Report, Vine }

pub const weeks = 26
const midsummer_week = 14

const min_flowers = 4
const max_flowers = 7

pub table Sky | sun_percent: Size {
  sunny       | 120
  fair        | 100
  cloudy      | 80
}

const sky_odds: [Sky; 7] = [:sunny, :sunny, :fair, :fair, :fair, :cloudy, :cloudy]

// What chance brings in a week. It doesn't depend on the player's choices, so two games with one
// seed can be compared.
data Luck { sky: Sky, flowers: Size }

fn luck(seed: u32, week: Size) -> Luck {
  claim 4 <= result.flowers <= 7

  var rng = random.stream(seed, week)
  Luck { sky: sky_odds[rng.below(sky_odds.size)], flowers: rng.between(min_flowers, max_flowers) }
}

// The days lengthen from 60 in the first week to 100 at midsummer, and then shorten again.
pub fn sun(week: Size, sky: Sky) -> Size {
  require 1 <= week <= weeks

  daylight = 100 - 40 * (week - midsummer_week).pow(2) / (midsummer_week - 1).pow(2)
  daylight * sky.sun_percent / 100
}

// This counts `week` itself.
pub fn weeks_left(week: Size) -> Size { weeks + 1 - week }

pub data News { report: Report, sale: Sale }

// `week` is the one that's about to pass, counting from 1.
pub type Season {
  pub readonly seed: u32,
  pub readonly week: Size = 1,
  pub readonly plant: Vine,
  pub readonly takings: Sale = Sale {},
  pub readonly last_week: News? = none,
}
  claim 1 <= @week <= weeks + 1
  claim every method { vine.stay_removed(old @plant.parts, @plant.parts) }

pub fn Season.new(seed: u32) -> Season { Season { seed, plant: Vine.new() } }

pub fn Season.sky(self, week: Size) -> Sky { luck(@seed, week).sky }

pub fn Season.is_over(self) -> Bool { @week > weeks }

pub fn Season.tend(edit self, at: Size, choice: Choice) {
  claim vine.is_tended(old @plant, at, choice, @plant)
  claim identical(self, Season { ..old self, plant: @plant })

  // Answering a question changes no other part.
  claim if (old @plant.parts)[at].is_undecided {
    vine.are_others_unchanged(old @plant.parts, at, @plant.parts)
  }

  @plant.tend(at, choice)
}

pub fn Season.keep_the_rest(edit self) {
  claim vine.is_all_kept(old @plant, @plant)
  claim identical(self, Season { ..old self, plant: @plant })

  @plant.keep_the_rest()
}

// The vine lived through one week by its rules, under the sky that the player was shown, and with
// that week's flowers.
spec fn has_lived_a_week(before: Season, report: Report, after: Vine) -> Bool {
  (parts, shares) = (before.plant.parts, report.meal.shares)
  vine.is_fed(before.plant, sun(before.week, before.sky(before.week)), report, after.ledger)
    and vine.have_grown(parts, shares, after.parts)
    and vine.is_harvest(parts, shares, report.picked)
    and vine.have_budded(parts, luck(before.seed, before.week).flowers, after.parts)
    and if before.week < weeks { vine.are_asked_about(parts, after.parts) }
}

// The week's sale is of the tomatoes that were picked, and it's all that the takings gain.
spec fn is_paid(before: Sale, week: Size, news: News, after: Sale) -> Bool {
  (sale, picked) = (news.sale, news.report.picked)
  sale.sold == picked.count(size => size >= part.full_tomato)
    and sale.too_small == picked.size - sale.sold
    and sale.cents == market.price(week) * sale.sold
    and after.sold == before.sold + sale.sold
    and after.too_small == before.too_small + sale.too_small
    and after.cents == before.cents + sale.cents
}

// Does nothing while a decision is waiting, or once the season is over.
pub fn Season.pass_week(edit self) {
  claim if old @week > weeks or (old @plant.parts).any(each => each.is_undecided) {
    identical(self, old self)
  } else {
    @week == old @week + 1
      and @seed == old @seed
      and @last_week is some(news)
      and has_lived_a_week(old self, news.report, @plant)
      and is_paid(old @takings, old @week, news, @takings)
  }

  if @is_over() or @plant.question() is not none { return }

  chance = luck(@seed, @week)
  report = @plant.pass_week(sun(@week, chance.sky), chance.flowers)
  sale = market.sell(report.picked, @week)
  @takings.add(sale)
  @last_week = News { report, sale }
  @week += 1

  // The last buds have no week left to grow in, so there's nothing to decide.
  if @is_over() { @plant.keep_the_rest() }
}
