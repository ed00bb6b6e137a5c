// A study whose renders take no time, for tests that compare the library's speed in two gardens.
// They count processor time, so that a busy or slow machine affects both alike.
#pragma once

#include <algorithm>
#include <ctime>
#include <deque>
#include <functional>

#include "check.hpp"
#include "shade.hpp"

template <class Work>
double milliseconds(Work work) {
  std::clock_t start = std::clock();
  work();
  return 1000.0 * (std::clock() - start) / CLOCKS_PER_SEC;
}

inline double median(std::vector<double> times) {
  std::sort(times.begin(), times.end());
  return times.at(times.size() / 2);
}

// It has visible beds, a step of 30 and 16 renders at a time.
struct TimedStudy {
  using IsShaded = std::function<bool(shade::DateId, shade::BedId, std::int64_t minute)>;

  TimedStudy(int day_length, int dates, int beds, IsShaded is_shaded)
      : director({day_length, 30, 16}), is_shaded(is_shaded) {
    for (int date = 1; date < dates; date++) director.add_date(date, day_length, 1);
    for (int bed = 0; bed < beds; bed++) director.add_bed(bed, true);
  }

  void update() {
    shade::Update update = director.update();
    for (shade::RequestId id : update.canceled) {
      running.erase(std::find_if(running.begin(), running.end(), [&](auto &render) { return render.id == id; }));
    }
    for (shade::Request &request : update.requests) running.push_back(std::move(request));
  }

  // Reports up to this many renders, oldest first, with an update after each.
  void render(std::int64_t count) {
    for (; count > 0 && !running.empty(); count--, renders++) {
      const shade::Request &request = running.front();
      std::vector<shade::Light> lights;
      for (shade::BedId bed : request.beds) {
        lights.push_back(is_shaded(request.date, bed, request.minute) ? shade::Light::shade : shade::Light::sun);
      }
      director.report_render(request.id, lights);
      running.pop_front();
      update();
    }
  }

  void settle() {
    update();
    render(INT64_MAX);
    CHECK(director.is_settled());
  }

  shade::Director director;
  IsShaded is_shaded;
  std::deque<shade::Request> running;
  std::int64_t renders = 0;
};
