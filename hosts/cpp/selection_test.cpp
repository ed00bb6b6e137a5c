// Studies a season with one of its beds selected.
#include <algorithm>
#include <cstdio>

#include "rhythm_study.hpp"

constexpr std::int64_t dates = 8, beds = 60, coarse_step = 30;

// With one render at a time, none goes to another bed until the selected one's season is resolved.
static void wait_for_selected_bed(bool is_edited) {
  RhythmStudy study(dates, beds, coarse_step, /*max_renders=*/1);
  shade::BedId selected = beds - 1;
  study.director.select_bed(selected);
  if (is_edited) study.reach_every_minute(selected);

  std::int64_t renders = 0;
  for (; study.director.season(selected).unresolved > 0; renders++) {
    shade::Request request = study.director.update().requests.at(0);
    CHECK(std::count(request.beds.begin(), request.beds.end(), selected) == 1);
    study.render(request);
  }

  study.check_totals(selected);
  std::printf("%lld renders for a selected bed%s\n", (long long)renders, is_edited ? " that was edited" : "");
}

// Each frame reaches all of the selected bed's minutes, and the other beds get one render from it.
static void drag_over_selected_bed() {
  RhythmStudy study(dates, beds, coarse_step);
  study.director.select_bed(0);

  // Beds may come to need a minute at different times, so this allows two frames for each.
  std::int64_t frames = study.drag(/*dragged=*/1, /*frame_limit=*/2 * dates * day_length);

  for (shade::BedId bed = 1; bed < beds; bed++) study.check_totals(bed);
  std::printf("%lld frames of a drag over the selected bed resolve the others\n", (long long)frames);
}

int main() {
  for (bool is_edited : {false, true}) wait_for_selected_bed(is_edited);
  drag_over_selected_bed();
}
