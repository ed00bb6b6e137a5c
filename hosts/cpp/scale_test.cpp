// Runs large studies of the longest day, checks their totals, and prints how long the library took.
#include <chrono>
#include <cstdio>
#include <deque>

#include "check.hpp"
#include "shade.hpp"

constexpr std::int64_t day_length = 1440, threads = 16;

// Each bed has its own rhythm of sun and shade, with no spell shorter than the coarse step.
static shade::Light light_on(shade::BedId bed, std::int64_t minute, std::int64_t coarse_step) {
  std::int64_t spell = coarse_step * (1 + bed % 8) + bed % 29;
  return minute / spell % 2 == 0 ? shade::Light::sun : shade::Light::shade;
}

static void check_totals(const shade::Director &director, shade::BedId bed, std::int64_t coarse_step) {
  std::int64_t sunny = 0;
  for (std::int64_t minute = 0; minute < day_length; minute++) {
    sunny += light_on(bed, minute, coarse_step) == shade::Light::sun;
  }
  CHECK(director.totals(bed).sunny == sunny && director.totals(bed).shaded == day_length - sunny);
}

static void render(shade::Director &director, const shade::Request &request, std::int64_t coarse_step) {
  std::vector<shade::Light> lights;
  for (shade::BedId bed : request.beds) lights.push_back(light_on(bed, request.minute, coarse_step));
  director.report_render(request.id, lights);
}

static double milliseconds_since(std::chrono::steady_clock::time_point start) {
  return std::chrono::duration<double, std::milli>(std::chrono::steady_clock::now() - start).count();
}

static void study(std::int64_t beds, std::int64_t coarse_step) {
  shade::Director director({day_length, coarse_step, threads});
  for (shade::BedId bed = 0; bed < beds; bed++) director.add_bed(bed, bed % 2 == 0);

  // The worst case is an update after every render.
  auto start = std::chrono::steady_clock::now();
  std::deque<shade::Request> running;
  std::int64_t renders = 0;
  while (true) {
    for (shade::Request &request : director.update().requests) running.push_back(std::move(request));
    if (running.empty()) break;

    render(director, running.front(), coarse_step);
    running.pop_front();
    renders++;
  }
  double per_render = milliseconds_since(start) / renders;

  CHECK(director.is_settled());
  for (shade::BedId bed = 0; bed < beds; bed++) check_totals(director, bed, coarse_step);

  start = std::chrono::steady_clock::now();
  for (shade::BedId bed = 0; bed < beds; bed++) director.report_edit({bed, 0, day_length - 1});
  CHECK(director.update().requests.size() == threads);

  std::printf("%5lld beds, step %2lld: %5lld renders at %.3f ms each, and %.1f ms to edit every bed\n",
              (long long)beds, (long long)coarse_step, (long long)renders, per_render,
              milliseconds_since(start));
}

// Each frame reaches the whole day of half the beds, which is more than the threads can render.
static void drag(std::int64_t beds, std::int64_t coarse_step) {
  shade::Director director({day_length, coarse_step, threads});
  for (shade::BedId bed = 0; bed < beds; bed++) director.add_bed(bed, true);

  // Beds may come to need a minute at different times, so this allows two turns for each.
  constexpr std::int64_t frames = 2 * day_length / (threads / 2);
  auto start = std::chrono::steady_clock::now();
  for (std::int64_t frame = 0; frame < frames; frame++) {
    for (shade::BedId bed = 0; bed < beds / 2; bed++) director.report_edit({bed, 0, day_length - 1});
    for (const shade::Request &request : director.update().requests) render(director, request, coarse_step);
  }
  double per_frame = milliseconds_since(start) / frames;

  for (shade::BedId bed = beds / 2; bed < beds; bed++) check_totals(director, bed, coarse_step);
  std::printf("%5lld beds, step %2lld: %.1f ms for each frame of a drag over half of them\n",
              (long long)beds, (long long)coarse_step, per_frame);
}

int main() {
  study(100, 30);
  study(1'000, 30);
  study(1'000, 1);
  study(5'000, 30);
  drag(100, 30);
  drag(1'000, 30);
}
