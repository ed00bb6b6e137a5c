// A slow drag with tight reaches leaves a sample on every minute that it passes. Checks that the
// library is still about as quick as it was without them.
#include <cstdio>
#include <random>

#include "timed_study.hpp"

constexpr int day_length = 1440, beds = 100;

// A shadow on every bed, which moves by `speed` minutes on each frame.
struct Shadow {
  int first, length, speed;

  shade::Reach on(shade::BedId bed) const { return {bed, first, first + length - 1}; }
};

struct Drag {
  explicit Drag(std::vector<Shadow> start)
      : shadows(start), study(day_length, 1, beds, [this](auto, auto, std::int64_t minute) {
          return std::any_of(shadows.begin(), shadows.end(), [&](const Shadow &shadow) {
            return shadow.first <= minute && minute < shadow.first + shadow.length;
          });
        }) {
    study.settle();
  }

  void move(int frames) {
    for (Shadow &shadow : shadows) {
      for (int bed = 0; bed < beds; bed++) study.director.report_edit(shadow.on(bed));
      shadow.first += shadow.speed * frames;
      for (int bed = 0; bed < beds; bed++) study.director.report_edit(shadow.on(bed));
    }
    study.update();
  }

  // Returns the usual time for a frame.
  double run(int frames) {
    std::vector<double> times;
    for (int frame = 0; frame < frames; frame++) {
      times.push_back(milliseconds([&] {
        move(1);
        study.render(16);
      }));
    }
    return median(times);
  }

  // Returns the time for a report and update, after an edit of one bed.
  double edit_one_bed() {
    std::int64_t before = study.renders;
    double time = milliseconds([&] {
      for (const Shadow &shadow : shadows) study.director.report_edit({0, shadow.first, shadow.first + shadow.length});
      study.settle();
    });
    return time / (study.renders - before);
  }

  std::vector<Shadow> shadows;
  TimedStudy study;
};

// Checks a drag against the same move made at once, and returns how much its frames slowed down.
static double slowdown(std::vector<Shadow> shadows, int frames) {
  Drag slow(shadows), sudden(shadows);
  double first = slow.run(100);
  slow.run(frames - 200);
  double last = slow.run(100);
  sudden.move(frames);

  int shaded = 0;
  for (const Shadow &shadow : shadows) shaded += shadow.length;
  for (Drag *drag : {&slow, &sudden}) {
    drag->study.settle();
    for (int bed = 0; bed < beds; bed++) CHECK(same(drag->study.director.totals(bed), {day_length - shaded, shaded, 0}));
  }

  std::vector<double> after_slow, after_sudden;
  for (int round = 0; round < 300; round++) {
    after_slow.push_back(slow.edit_one_bed());
    after_sudden.push_back(sudden.edit_one_bed());
  }

  std::printf("%.2f ms a frame at first and %.2f at last, then %.3f for a render against %.3f\n", first, last,
              median(after_slow), median(after_sudden));
  std::fflush(stdout);
  CHECK(median(after_slow) <= 3 * median(after_sudden));
  return last / first;
}

int main() {
  CHECK(slowdown({{0, 120, 1}}, 1300) <= 3);

  // Each shadow crosses its own part of the day, in either direction. One that moves toward the
  // morning has to shift the samples behind it, so these frames are allowed more.
  std::mt19937 random(1);
  for (int round = 0; round < 6; round++) {
    int count = 1 + round % 3, part = day_length / count, frames = part - 130;
    std::vector<Shadow> shadows;
    for (int at = 0; at < count; at++) {
      int length = 30 + random() % 91;
      bool is_forward = (round + at) % 2 == 0;
      shadows.push_back({at * part + (is_forward ? 0 : frames), length, is_forward ? 1 : -1});
    }
    CHECK(slowdown(shadows, frames) <= 6);
  }
}
