// Gives the library an allocator that counts its blocks, and checks that shade.hpp frees each one,
// and only once it has been copied.
#include <algorithm>
#include <cstdlib>
#include <cstring>
#include <map>

#include "check.hpp"
#include "shade.hpp"

using shade::Light;

// The size of each block that the library holds.
static std::map<void *, std::size_t> blocks;

static void *allocate(std::size_t size) {
  void *block = std::calloc(1, size);
  CHECK(block != nullptr);
  blocks[block] = size;
  return block;
}

// A freed block is overwritten, so that reading it afterward gives a wrong answer.
static void release(void *block) {
  if (block == nullptr) return;
  CHECK(blocks.count(block) == 1);
  auto *bytes = static_cast<volatile unsigned char *>(block);
  for (std::size_t at = 0; at < blocks[block]; at++) bytes[at] = 0xdd;
  blocks.erase(block);
  std::free(block);
}

static void *resize(void *block, std::size_t size) {
  void *moved = allocate(size);
  if (block != nullptr) std::memcpy(moved, block, std::min(size, blocks.at(block)));
  release(block);
  return moved;
}

static std::size_t bytes_held() {
  std::size_t bytes = 0;
  for (auto [block, size] : blocks) bytes += size;
  return bytes;
}

constexpr shade::BedId rose = 7, herb = 8;

// Each of the update's lists has something in it, and so does its request's.
static void drag_for_a_frame(shade::Director &director, shade::RequestId &running) {
  director.remove_bed(herb);
  director.add_bed(herb, true);
  director.report_edit({rose, 0, 120});

  shade::Update update = director.update();
  CHECK(update.canceled == std::vector{running});
  CHECK(update.requests.size() == 1 && update.requests[0].beds == std::vector{rose, herb});
  CHECK(update.totals.back().bed == herb && update.totals.back().totals.unresolved == 121);
  CHECK(update.seasons.back().bed == herb && update.seasons.back().totals.unresolved == 121);
  CHECK(director.report_render(update.requests[0].id, {Light::sun, Light::shade}) == 2);
  running = director.update().requests.at(0).id;
}

static void a_long_drag_leaks_nothing() {
  shade::Director director({121, 60, 1});
  director.add_bed(rose, true);
  director.add_bed(herb, true);
  shade::RequestId running = director.update().requests.at(0).id;
  for (int frame = 0; frame < 10; frame++) drag_for_a_frame(director, running);

  std::size_t early = bytes_held();
  CHECK(early > 0);
  for (int frame = 0; frame < 10'000; frame++) drag_for_a_frame(director, running);
  CHECK(bytes_held() == early);
}

// The reaches wander, so that each leaves some of the earlier ones' minutes alone.
static std::size_t bytes_after_a_drag(std::int64_t frames) {
  shade::Director director({1440, 60, 1});
  director.add_bed(rose, true);
  for (std::int64_t frame = 0; frame < frames; frame++) {
    std::int64_t first = frame * 7 % 1440;
    director.report_edit({rose, first, first + frame % 101});
    director.report_render(director.update().requests.at(0).id, {Light::sun});
  }
  return bytes_held();
}

// The number of samples varies, but there's at most one for each minute.
static void old_reaches_dont_pile_up() {
  constexpr std::size_t room_for_samples = 1440 * 32;
  CHECK(bytes_after_a_drag(100'000) <= bytes_after_a_drag(1) + room_for_samples);
}

// Each minute gets its own sample, and then a reach for the whole day drops them all.
static void a_bed_has_the_limit_that_readme_gives(std::int64_t coarse_step) {
  shade::Director director({1440, coarse_step, 16});
  std::size_t empty = bytes_held();
  director.add_bed(rose, true);
  for (std::int64_t frame = 0; frame < 2 * 1440; frame++) {
    std::int64_t minute = frame % 1440;
    director.report_edit({rose, minute, frame == 1440 ? 1439 : minute});
    for (const shade::Request &request : director.update().requests) director.report_render(request.id, {Light::sun});
    CHECK(bytes_held() - empty <= 85'000);
  }
}

static void a_refusal_that_ends_the_study_leaks_nothing() {
  try {
    shade::Director director({121, 60, 1});
    director.add_bed(rose, true);
    director.report_render(director.update().requests.at(0).id, {});
  } catch (const shade::Refused &) {
    return;
  }
  CHECK(!"the render was accepted");
}

int main() {
  static const shade_Allocator counting{allocate, allocate, resize, release};
  shade_use_allocator(&counting);

  a_long_drag_leaks_nothing();
  CHECK(blocks.empty());
  old_reaches_dont_pile_up();
  CHECK(blocks.empty());
  for (std::int64_t step : {1, 2, 3, 7, 30, 1440}) a_bed_has_the_limit_that_readme_gives(step);
  a_refusal_that_ends_the_study_leaks_nothing();
  CHECK(blocks.empty());
}
