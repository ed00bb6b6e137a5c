// Drags across a season, checks the totals of the beds that are left alone, and prints the time and
// memory that it took. It runs one size, so that the peak memory is that of its drag. Its other job
// is to study a season with a bed selected.
#include <sys/resource.h>

#include <algorithm>
#include <chrono>
#include <cstdio>
#include <string_view>

#include "check.hpp"
#include "shade.hpp"

constexpr std::int64_t day_length = 1440, coarse_step = 30, threads = 16, days = 30;

// Each bed has its own rhythm on each date, with no spell shorter than the coarse step.
static shade::Light light_on(shade::DateId date, shade::BedId bed, std::int64_t minute) {
  std::int64_t spell = coarse_step * (1 + bed % 8) + (bed + date) % 29;
  return minute / spell % 2 == 0 ? shade::Light::sun : shade::Light::shade;
}

static void check_season(const shade::Director &director, shade::BedId bed, std::int64_t dates) {
  std::int64_t sunny = 0;
  for (shade::DateId date = 0; date < dates; date++) {
    for (std::int64_t minute = 0; minute < day_length; minute++) {
      sunny += light_on(date, bed, minute) == shade::Light::sun;
    }
  }
  shade::Totals season = director.season(bed);
  CHECK(season.sunny == sunny * days && season.shaded == (dates * day_length - sunny) * days);
}

static double peak_megabytes() {
  rusage usage;
  CHECK(getrusage(RUSAGE_SELF, &usage) == 0);
#ifdef __APPLE__
  return usage.ru_maxrss / 1e6;
#else
  return usage.ru_maxrss * 1024 / 1e6;
#endif
}

static void plant(shade::Director &director, std::int64_t dates, std::int64_t beds) {
  director.set_days(0, days);
  for (shade::DateId date = 1; date < dates; date++) director.add_date(date, day_length, days);
  for (shade::BedId bed = 0; bed < beds; bed++) director.add_bed(bed, true);
}

static void render(shade::Director &director, const shade::Request &request) {
  std::vector<shade::Light> lights;
  for (shade::BedId bed : request.beds) lights.push_back(light_on(request.date, bed, request.minute));
  director.report_render(request.id, lights);
}

// Each frame reaches the whole day of half the beds, on every date.
static void drag(std::int64_t dates, std::int64_t beds) {
  shade::Director director({day_length, coarse_step, threads});
  plant(director, dates, beds);

  // Beds may come to need a minute at different times, so this allows two turns for each.
  std::int64_t frame_limit = 2 * dates * day_length / (threads / 2), frames = 0, resolved = 0;
  auto start = std::chrono::steady_clock::now();
  for (; resolved < beds - beds / 2; frames++) {
    CHECK(frames < frame_limit);
    for (shade::BedId bed = 0; bed < beds / 2; bed++) {
      for (shade::DateId date = 0; date < dates; date++) director.report_edit_on(date, {bed, 0, day_length - 1});
    }

    shade::Update update = director.update();
    for (auto [bed, season] : update.seasons) resolved += season.unresolved == 0;
    for (const shade::Request &request : update.requests) render(director, request);
  }
  std::chrono::duration<double, std::milli> elapsed = std::chrono::steady_clock::now() - start;

  for (shade::BedId bed = beds / 2; bed < beds; bed++) check_season(director, bed, dates);
  std::printf("%3lld dates, %3lld beds: %.1f ms for each of a drag's %lld frames, and %.0f MB at most\n",
              (long long)dates, (long long)beds, elapsed.count() / frames, (long long)frames, peak_megabytes());
}

// With one render at a time, none goes to another bed until the selected one's season is resolved.
static void wait_for_selected_bed(std::int64_t dates, std::int64_t beds, bool is_edited) {
  shade::Director director({day_length, coarse_step, /*max_renders=*/1});
  plant(director, dates, beds);
  shade::BedId selected = beds - 1;
  director.select_bed(selected);
  for (shade::DateId date = 0; is_edited && date < dates; date++) {
    director.report_edit_on(date, {selected, 0, day_length - 1});
  }

  std::int64_t renders = 0;
  for (; director.season(selected).unresolved > 0; renders++) {
    shade::Request request = director.update().requests.at(0);
    CHECK(std::count(request.beds.begin(), request.beds.end(), selected) == 1);
    render(director, request);
  }

  check_season(director, selected, dates);
  std::printf("%3lld dates, %3lld beds: %lld renders for a selected bed%s\n", (long long)dates,
              (long long)beds, (long long)renders, is_edited ? " that was edited" : "");
}

// Each frame reaches all of the selected bed's minutes, and the other beds get one render from it.
static void drag_over_selected_bed(std::int64_t dates, std::int64_t beds) {
  shade::Director director({day_length, coarse_step, threads});
  plant(director, dates, beds);
  director.select_bed(0);

  // Beds may come to need a minute at different times, so this allows two frames for each.
  std::int64_t frames = 0, resolved = 0;
  for (; resolved < beds - 1; frames++) {
    CHECK(frames < 2 * dates * day_length);
    for (shade::DateId date = 0; date < dates; date++) director.report_edit_on(date, {0, 0, day_length - 1});

    shade::Update update = director.update();
    for (auto [bed, season] : update.seasons) resolved += season.unresolved == 0;
    for (const shade::Request &request : update.requests) render(director, request);
  }

  for (shade::BedId bed = 1; bed < beds; bed++) check_season(director, bed, dates);
  std::printf("%3lld dates, %3lld beds: %lld frames of a drag over the selected bed resolve the others\n",
              (long long)dates, (long long)beds, (long long)frames);
}

int main(int count, char **arguments) {
  CHECK(count == 4);
  std::string_view job = arguments[1];
  std::int64_t dates = std::atoi(arguments[2]), beds = std::atoi(arguments[3]);
  if (job == "drag") {
    drag(dates, beds);
  } else {
    CHECK(job == "select");
    for (bool is_edited : {false, true}) wait_for_selected_bed(dates, beds, is_edited);
    drag_over_selected_bed(dates, beds);
  }
}
