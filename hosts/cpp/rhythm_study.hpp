// A study of 24-hour days, for the tests of large gardens. Each bed has its own rhythm of sun and
// shade on each date. No spell is shorter than the coarse step, so the totals have to be exact.
#pragma once

#include <chrono>

#include "check.hpp"
#include "shade.hpp"

constexpr std::int64_t day_length = 1440, threads = 16, days = 30;

inline double milliseconds_since(std::chrono::steady_clock::time_point start) {
  return std::chrono::duration<double, std::milli>(std::chrono::steady_clock::now() - start).count();
}

// Its dates and beds are numbered from 0, and every bed is visible.
struct RhythmStudy {
  RhythmStudy(std::int64_t dates, std::int64_t beds, std::int64_t coarse_step, std::int64_t max_renders = threads)
      : director({day_length, coarse_step, max_renders}), dates(dates), beds(beds), coarse_step(coarse_step) {
    director.set_days(0, days);
    for (shade::DateId date = 1; date < dates; date++) director.add_date(date, day_length, days);
    for (shade::BedId bed = 0; bed < beds; bed++) director.add_bed(bed, true);
  }

  shade::Light light_on(shade::DateId date, shade::BedId bed, std::int64_t minute) const {
    std::int64_t spell = coarse_step * (1 + bed % 8) + (bed + date) % 29;
    return minute / spell % 2 == 0 ? shade::Light::sun : shade::Light::shade;
  }

  void render(const shade::Request &request) {
    std::vector<shade::Light> lights;
    for (shade::BedId bed : request.beds) lights.push_back(light_on(request.date, bed, request.minute));
    director.report_render(request.id, lights);
  }

  // Checks the bed's totals on every date, and its season, against a count of every minute.
  void check_totals(shade::BedId bed) const {
    std::int64_t all_sunny = 0;
    for (shade::DateId date = 0; date < dates; date++) {
      std::int64_t sunny = 0;
      for (std::int64_t minute = 0; minute < day_length; minute++) {
        sunny += light_on(date, bed, minute) == shade::Light::sun;
      }
      CHECK(same(director.totals_on(date, bed), {sunny, day_length - sunny, 0}));
      all_sunny += sunny;
    }
    CHECK(same(director.totals(bed), director.totals_on(0, bed)));
    CHECK(same(director.season(bed), {all_sunny * days, (dates * day_length - all_sunny) * days, 0}));
  }

  void reach_every_minute(shade::BedId bed) {
    for (shade::DateId date = 0; date < dates; date++) director.report_edit_on(date, {bed, 0, day_length - 1});
  }

  // One frame of a drag over the first `dragged` beds. Returns how many seasons it listed as resolved.
  std::int64_t drag_frame(std::int64_t dragged) {
    for (shade::BedId bed = 0; bed < dragged; bed++) reach_every_minute(bed);

    shade::Update update = director.update();
    for (const shade::Request &request : update.requests) render(request);

    std::int64_t resolved = 0;
    for (auto [bed, season] : update.seasons) resolved += season.unresolved == 0;
    return resolved;
  }

  // Drags until all the other beds are resolved, and returns how many frames that took.
  std::int64_t drag(std::int64_t dragged, std::int64_t frame_limit) {
    std::int64_t frames = 0;
    for (std::int64_t resolved = 0; resolved < beds - dragged; frames++) {
      CHECK(frames < frame_limit);
      resolved += drag_frame(dragged);
    }
    return frames;
  }

  shade::Director director;
  const std::int64_t dates, beds, coarse_step;
};
