// Drags trees about while four threads render, and compares the totals with a render of every minute.
#include <random>

#include "check.hpp"
#include "designer.hpp"

using namespace garden;

// Returns false if the study settled. Until the next edit, what was resolved has to stay resolved.
static bool refine_and_check(Designer &designer) {
  const std::vector<Date> &dates = designer.garden().dates;
  std::vector<TotalsByBed> before;
  for (std::size_t date = 0; date < dates.size(); date++) before.push_back(designer.shown(date));

  bool has_refined = designer.refine();
  for (auto [id, season] : designer.seasons()) {
    for (std::size_t date = 0; date < dates.size(); date++) {
      shade::Totals totals = designer.shown(date).at(id);
      CHECK(totals.sunny + totals.shaded + totals.unresolved == dates[date].day_length);
      CHECK(totals.sunny >= before[date].at(id).sunny && totals.shaded >= before[date].at(id).shaded);
      season.sunny -= totals.sunny * dates[date].days;
      season.shaded -= totals.shaded * dates[date].days;
      season.unresolved -= totals.unresolved * dates[date].days;
    }
    CHECK(season.sunny == 0 && season.shaded == 0 && season.unresolved == 0);
  }
  CHECK(designer.seasons().size() == designer.garden().beds.size());
  return has_refined;
}

// Only a spell that's shorter than the coarse step can be missed.
static void check_against_every_minute(const Designer &designer, shade::DateId date, std::int64_t coarse_step) {
  std::int64_t day_length = designer.garden().dates[date].day_length;
  for (auto [id, totals] : designer.shown(date)) {
    std::int64_t sunny = 0, missable_sun = 0, missable_shade = 0;
    for (std::int64_t start = 0, end = 0; start < day_length; start = end) {
      shade::Light light = designer.garden().light(date, id, start);
      while (end < day_length && designer.garden().light(date, id, end) == light) end++;

      bool is_sun = light == shade::Light::sun;
      if (is_sun) sunny += end - start;
      if (end - start < coarse_step) (is_sun ? missable_sun : missable_shade) += end - start;
    }

    CHECK(totals.unresolved == 0);
    CHECK(sunny - missable_sun <= totals.sunny && totals.sunny <= sunny + missable_shade);
  }
}

// One thread finishes its renders in the order that they were asked for.
static void the_hidden_bed_settles_last() {
  Designer designer(sample_garden(), 30, 1);
  auto is_unresolved = [&](bool is_visible) {
    for (auto [id, totals] : designer.shown()) {
      if (designer.garden().beds[id].is_visible == is_visible && totals.unresolved > 0) return true;
    }
    return false;
  };

  while (is_unresolved(/*is_visible=*/true)) designer.refine();
  CHECK(is_unresolved(/*is_visible=*/false));
}

static void drags_end_in_the_right_totals(const Garden &garden, int drags) {
  std::mt19937 random(1);
  std::uniform_real_distribution<double> place(-12, 16);
  for (std::int64_t coarse_step : {1, 10, 30, 60}) {
    Designer designer(garden, coarse_step, 4);
    for (int drag = 0; drag < drags; drag++) {
      for (int frame = 0; frame < 10; frame++) {
        designer.move_tree(random() % 2, place(random), place(random));
        for (int renders = random() % 12; renders > 0; renders--) refine_and_check(designer);
      }

      while (refine_and_check(designer)) {}
      for (std::size_t date = 0; date < garden.dates.size(); date++) {
        check_against_every_minute(designer, date, coarse_step);
      }
    }
    CHECK(designer.canceled() > 0);
  }
}

// Each render looks through a distant forest, so it takes many frames of the drag.
static void canceled_renders_dont_pile_up() {
  Garden garden{std::vector(500, Bed{"moss", 0, 0, true}), std::vector(5'000, Tree{0, 900, 5, 2})};
  Designer designer(garden, 30, 1);
  for (int frame = 0; frame < 100; frame++) {
    designer.move_tree(0, frame / 100.0, 0);
    CHECK(designer.backlog() <= 1);
  }
  CHECK(designer.canceled() == 100);
}

int main() {
  canceled_renders_dont_pile_up();
  the_hidden_bed_settles_last();
  drags_end_in_the_right_totals(sample_garden(), 25);
  drags_end_in_the_right_totals(sample_season(), 5);
}
