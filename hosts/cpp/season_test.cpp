// Drags across a season, checks the totals of the beds that are left alone, and prints the time and
// memory that it took. It runs one size, so that the peak memory is that of its drag.
#include <sys/resource.h>

#include <chrono>
#include <cstdio>

#include "check.hpp"
#include "shade.hpp"

constexpr std::int64_t day_length = 1440, coarse_step = 30, threads = 16, days = 30;

// Each bed has its own rhythm on each date, with no spell shorter than the coarse step.
static shade::Light light_on(shade::DateId date, shade::BedId bed, std::int64_t minute) {
  std::int64_t spell = coarse_step * (1 + bed % 8) + (bed + date) % 29;
  return minute / spell % 2 == 0 ? shade::Light::sun : shade::Light::shade;
}

static void check_season(const shade::Director &director, shade::BedId bed, std::int64_t dates) {
  std::int64_t sunny = 0;
  for (shade::DateId date = 0; date < dates; date++) {
    for (std::int64_t minute = 0; minute < day_length; minute++) {
      sunny += light_on(date, bed, minute) == shade::Light::sun;
    }
  }
  shade::Totals season = director.season(bed);
  CHECK(season.sunny == sunny * days && season.shaded == (dates * day_length - sunny) * days);
}

static double peak_megabytes() {
  rusage usage;
  CHECK(getrusage(RUSAGE_SELF, &usage) == 0);
#ifdef __APPLE__
  return usage.ru_maxrss / 1e6;
#else
  return usage.ru_maxrss * 1024 / 1e6;
#endif
}

// Each frame reaches the whole day of half the beds, on every date.
static void drag(std::int64_t dates, std::int64_t beds) {
  shade::Director director({day_length, coarse_step, threads});
  director.set_days(0, days);
  for (shade::DateId date = 1; date < dates; date++) director.add_date(date, day_length, days);
  for (shade::BedId bed = 0; bed < beds; bed++) director.add_bed(bed, true);

  // Beds may come to need a minute at different times, so this allows two turns for each.
  std::int64_t frame_limit = 2 * dates * day_length / (threads / 2), frames = 0, resolved = 0;
  auto start = std::chrono::steady_clock::now();
  for (; resolved < beds - beds / 2; frames++) {
    CHECK(frames < frame_limit);
    for (shade::BedId bed = 0; bed < beds / 2; bed++) {
      for (shade::DateId date = 0; date < dates; date++) director.report_edit_on(date, {bed, 0, day_length - 1});
    }

    shade::Update update = director.update();
    for (auto [bed, season] : update.seasons) resolved += season.unresolved == 0;
    for (const shade::Request &request : update.requests) {
      std::vector<shade::Light> lights;
      for (shade::BedId bed : request.beds) lights.push_back(light_on(request.date, bed, request.minute));
      director.report_render(request.id, lights);
    }
  }
  std::chrono::duration<double, std::milli> elapsed = std::chrono::steady_clock::now() - start;

  for (shade::BedId bed = beds / 2; bed < beds; bed++) check_season(director, bed, dates);
  std::printf("%3lld dates, %3lld beds: %.1f ms for each of a drag's %lld frames, and %.0f MB at most\n",
              (long long)dates, (long long)beds, elapsed.count() / frames, (long long)frames, peak_megabytes());
}

int main(int count, char **arguments) {
  CHECK(count == 3);
  drag(/*dates=*/std::atoi(arguments[1]), /*beds=*/std::atoi(arguments[2]));
}
