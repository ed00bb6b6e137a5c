// Checks that a render costs about the same in a season of many dates as it does with one.
#include <cstdio>
#include <random>

#include "timed_study.hpp"

constexpr int day_length = 900, beds = 100;

static bool is_shaded(shade::DateId date, shade::BedId bed, std::int64_t minute) {
  std::int64_t first = (37 * bed + 11 * date) % 700;
  return first <= minute && minute < first + 120;
}

// Returns the time for a report and update, with a Director for each of 52 dates.
static double time_apart() {
  std::int64_t renders = 0;
  double time = milliseconds([&] {
    for (int date = 0; date < 52; date++) {
      TimedStudy study(day_length, 1, beds, [=](auto, auto bed, auto minute) { return is_shaded(date, bed, minute); });
      study.settle();
      renders += study.renders;
    }
  });
  return time / renders;
}

// Checks that the renders of this work take at most `limit` times as long as they would apart.
template <class Work>
static void compare(const char *name, TimedStudy &study, double limit, Work work) {
  static const double apart = time_apart();
  std::int64_t before = study.renders;
  double time = milliseconds(work), each = time / (study.renders - before);
  std::printf("%s: %.0f ms, which is %.3f for a render against %.3f\n", name, time, each, apart);
  std::fflush(stdout);
  CHECK(each <= limit * apart);
}

static void a_date_for_each_week() {
  TimedStudy study(day_length, 52, beds, is_shaded);
  compare("52 dates", study, 6, [&] { study.settle(); });
  CHECK(study.renders == 25'024);
  for (int bed = 0; bed < beds; bed++) CHECK(same(study.director.season(bed), {40'560, 6'240, 0}));
}

// Every bed shares nearly all of these renders, so they cost more.
static void a_selected_bed_on_every_date() {
  TimedStudy study(day_length, 366, beds, is_shaded);
  study.director.select_bed(59);
  compare("a selected bed on 366 dates", study, 25, [&] {
    study.update();
    while (study.director.season(59).unresolved > 0) study.render(1);
  });
  CHECK(study.renders == 14'957 && same(study.director.season(59), {285'480, 43'920, 0}));
}

// Any beds may be hidden and any date shown, with or without a selection and an edit on every date.
static void any_season(unsigned seed) {
  std::mt19937 random(seed);
  int dates = 200 + random() % 167;
  TimedStudy study(day_length, dates, beds, is_shaded);
  shade::Director &director = study.director;
  director.show_date(random() % dates);
  for (int bed = 0; bed < beds; bed++) director.set_visible(bed, seed & 1 ? random() % 2 : seed & 2);

  shade::BedId edited = random() % beds;
  director.set_visible(edited, seed & 3);
  if (seed & 4) director.select_bed(edited);
  for (int date = 0; seed & 8 && date < dates; date++) director.report_edit_on(date, {edited, 0, day_length - 1});
  study.update();

  compare("a drawn season", study, 12, [&] {
    for (int round = 0; round < 20; round++) {
      director.set_days(random() % dates, random() % 31);
      director.report_edit_on(random() % dates, {(edited + 1) % beds, 100, 200});
      study.render(50);
    }
  });
}

int main() {
  a_date_for_each_week();
  a_selected_bed_on_every_date();
  for (unsigned seed = 0; seed < 16; seed++) any_season(seed);
}
