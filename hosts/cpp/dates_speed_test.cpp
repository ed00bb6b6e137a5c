// Checks that a render costs about the same in a season of many dates as it does with one.
#include <cstdio>

#include "timed_study.hpp"

constexpr int day_length = 900, beds = 100;

static bool is_shaded(shade::DateId date, shade::BedId bed, std::int64_t minute) {
  std::int64_t first = (37 * bed + 11 * date) % 700;
  return first <= minute && minute < first + 120;
}

// Returns the time for a report and update, with a Director for each of 52 dates.
static double time_apart() {
  std::int64_t renders = 0;
  double time = milliseconds([&] {
    for (int date = 0; date < 52; date++) {
      TimedStudy study(day_length, 1, beds, [=](auto, auto bed, auto minute) { return is_shaded(date, bed, minute); });
      study.settle();
      renders += study.renders;
    }
  });
  return time / renders;
}

// Checks that the renders of this work take at most `limit` times as long as they would apart.
template <class Work>
static void compare(const char *name, TimedStudy &study, double limit, Work work) {
  double apart = time_apart();
  std::int64_t before = study.renders;
  double time = milliseconds(work), each = time / (study.renders - before);
  std::printf("%s: %.0f ms, which is %.3f for a render against %.3f\n", name, time, each, apart);
  std::fflush(stdout);
  CHECK(each <= limit * apart);
}

static void a_date_for_each_week() {
  TimedStudy study(day_length, 52, beds, is_shaded);
  compare("52 dates", study, 6, [&] { study.settle(); });
  CHECK(study.renders == 25'024);
  for (int bed = 0; bed < beds; bed++) CHECK(same(study.director.season(bed), {40'560, 6'240, 0}));
}

// Every bed shares nearly all of these renders, so they cost more.
static void a_selected_bed_on_every_date() {
  TimedStudy study(day_length, 366, beds, is_shaded);
  study.director.select_bed(59);
  compare("a selected bed on 366 dates", study, 25, [&] {
    study.update();
    while (study.director.season(59).unresolved > 0) study.render(1);
  });
  CHECK(study.renders == 14'957 && same(study.director.season(59), {285'480, 43'920, 0}));
}

int main() {
  a_date_for_each_week();
  a_selected_bed_on_every_date();
}
