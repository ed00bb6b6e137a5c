// Drags across a season, checks the totals of the beds that are left alone, and prints the time and
// memory that it took. It runs one size, so that the peak memory is that of its drag.
#include <sys/resource.h>

#include <cstdio>

#include "rhythm_study.hpp"

static double peak_megabytes() {
  rusage usage;
  CHECK(getrusage(RUSAGE_SELF, &usage) == 0);
#ifdef __APPLE__
  return usage.ru_maxrss / 1e6;
#else
  return usage.ru_maxrss * 1024 / 1e6;
#endif
}

// Each frame reaches the whole day of half the beds, on every date.
static void drag(std::int64_t dates, std::int64_t beds) {
  RhythmStudy study(dates, beds, /*coarse_step=*/30);

  // Beds may come to need a minute at different times, so this allows two turns for each.
  auto start = std::chrono::steady_clock::now();
  std::int64_t frames = study.drag(beds / 2, /*frame_limit=*/2 * dates * day_length / (threads / 2));
  double per_frame = milliseconds_since(start) / frames;

  for (shade::BedId bed = beds / 2; bed < beds; bed++) study.check_totals(bed);
  std::printf("%3lld dates, %3lld beds: %.1f ms for each of a drag's %lld frames, and %.0f MB at most\n",
              (long long)dates, (long long)beds, per_frame, (long long)frames, peak_megabytes());
}

int main(int count, char **arguments) {
  CHECK(count == 3);
  drag(/*dates=*/std::atoi(arguments[1]), /*beds=*/std::atoi(arguments[2]));
}
