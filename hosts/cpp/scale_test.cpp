// Runs large studies of the longest day, checks their totals, and prints how long the library took.
#include <cstdio>
#include <deque>

#include "rhythm_study.hpp"

static void settle(std::int64_t beds, std::int64_t coarse_step) {
  RhythmStudy study(/*dates=*/1, beds, coarse_step);
  shade::Director &director = study.director;
  for (shade::BedId bed = 1; bed < beds; bed += 2) director.set_visible(bed, false);

  // The worst case is an update after every render.
  auto start = std::chrono::steady_clock::now();
  std::deque<shade::Request> running;
  std::int64_t renders = 0;
  while (true) {
    for (shade::Request &request : director.update().requests) running.push_back(std::move(request));
    if (running.empty()) break;

    study.render(running.front());
    running.pop_front();
    renders++;
  }
  double per_render = milliseconds_since(start) / renders;

  CHECK(director.is_settled());
  for (shade::BedId bed = 0; bed < beds; bed++) study.check_totals(bed);

  start = std::chrono::steady_clock::now();
  for (shade::BedId bed = 0; bed < beds; bed++) director.report_edit({bed, 0, day_length - 1});
  CHECK(director.update().requests.size() == threads);

  std::printf("%5lld beds, step %2lld: %5lld renders at %.3f ms each, and %.1f ms to edit every bed\n",
              (long long)beds, (long long)coarse_step, (long long)renders, per_render,
              milliseconds_since(start));
}

// Each frame reaches the whole day of half the beds, which is more than the threads can render.
static void drag(std::int64_t beds, std::int64_t coarse_step) {
  RhythmStudy study(/*dates=*/1, beds, coarse_step);

  // Beds may come to need a minute at different times, so this allows two turns for each.
  constexpr std::int64_t frames = 2 * day_length / (threads / 2);
  auto start = std::chrono::steady_clock::now();
  for (std::int64_t frame = 0; frame < frames; frame++) study.drag_frame(beds / 2);
  double per_frame = milliseconds_since(start) / frames;

  for (shade::BedId bed = beds / 2; bed < beds; bed++) study.check_totals(bed);
  std::printf("%5lld beds, step %2lld: %.1f ms for each frame of a drag over half of them\n",
              (long long)beds, (long long)coarse_step, per_frame);
}

int main() {
  settle(100, 30);
  settle(1'000, 30);
  settle(1'000, 1);
  settle(5'000, 30);
  drag(100, 30);
  drag(1'000, 30);
}
