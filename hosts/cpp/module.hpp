// What each module of modules_test.cpp can do with a Director. All of it is static, so that each
// module that includes this has its own copy, which calls the library from there.
#pragma once

#include <memory>
#include <random>
#include <vector>

#include "check.hpp"
#include "shade.hpp"

constexpr shade::Settings module_settings{720, 30, 4};

static void plant(shade::Director &director, int beds, int dates) {
  for (int date = 1; date < dates; date++) director.add_date(date, 720, 1);
  for (int bed = 0; bed < beds; bed++) director.add_bed(bed, true);
}

// Every bed is shaded from minute `first` to `last`.
static void settle(shade::Director &director, int first, int last) {
  while (!director.is_settled()) {
    std::vector<shade::Request> requests = director.update().requests;
    CHECK(!requests.empty());
    for (const shade::Request &request : requests) {
      bool is_shaded = first <= request.minute && request.minute <= last;
      std::vector lights(request.beds.size(), is_shaded ? shade::Light::shade : shade::Light::sun);
      director.report_render(request.id, lights);
    }
  }
}

static void reach(shade::Director &director, int beds, int first, int last) {
  for (int bed = 0; bed < beds; bed++) director.report_edit({bed, first, last});
}

// Returns each bed's season in a sunny garden of the module's own.
static std::vector<shade::Totals> study(int beds, int dates) {
  shade::Director director(module_settings);
  plant(director, beds, dates);
  settle(director, -1, -1);

  std::vector<shade::Totals> seasons;
  for (int bed = 0; bed < beds; bed++) seasons.push_back(director.season(bed));
  return seasons;
}

static std::unique_ptr<shade::Director> make() { return std::make_unique<shade::Director>(module_settings); }

static void destroy(std::unique_ptr<shade::Director> director) { director.reset(); }

// Makes one call, which the seed chooses, and returns all the numbers that it was told.
static std::vector<std::int64_t> play(shade::Director &director, unsigned seed) {
  std::mt19937 random(seed);
  std::int64_t bed = random() % 20, date = random() % 20, minute = random() % 720;
  std::vector<std::int64_t> told;
  auto tell = [&](shade::Totals totals) { told.insert(told.end(), {totals.sunny, totals.shaded, totals.unresolved}); };
  try {
    switch (random() % 24) {
      case 0: case 1: case 2: director.add_bed(bed, minute % 2); break;
      case 3: director.remove_bed(bed); break;
      case 4: director.set_visible(bed, minute % 2); break;
      case 5: director.select_bed(bed); break;
      case 6: director.clear_selection(); break;
      case 7: case 8: case 9: director.add_date(date, minute, 1); break;
      case 10: director.remove_date(date); break;
      case 11: director.set_days(date, minute % 31); break;
      case 12: director.show_date(date); break;
      case 13: director.report_edit({bed, minute, minute + 50}); break;
      case 14: director.report_edit_on(date, {bed, minute, minute + 50}); break;
      case 15: tell(director.totals(bed)); break;
      case 16: tell(director.totals_on(date, bed)); break;
      case 17: tell(director.season(bed)); break;
      case 18: told.push_back(director.is_settled()); break;
      default:
        shade::Update update = director.update();
        for (const shade::BedTotals &changed : update.totals) tell(changed.totals);
        for (const shade::BedSeason &changed : update.seasons) tell(changed.totals);
        for (const shade::Request &request : update.requests) {
          std::vector lights(request.beds.size(), minute % 4 ? shade::Light::sun : shade::Light::shade);
          told.insert(told.end(), {request.date, request.minute, director.report_render(request.id, lights)});
        }
    }
  } catch (const shade::Refused &refused) {
    told.push_back(-1 - refused.problem);
  }
  return told;
}

constexpr int plain_calls = 17;

// Makes one of the C interface's calls, which go straight to this module's copy of the library.
static void call_plainly(shade_Director *handle, int call) {
  shade_Reach whole_day{0, 0, 719};
  switch (call) {
    case 0: shade_Director_add_bed(handle, 0, true); break;
    case 1: shade_Director_remove_bed(handle, 0); break;
    case 2: shade_Director_set_visible(handle, 0, true); break;
    case 3: shade_Director_select_bed(handle, 0); break;
    case 4: shade_Director_clear_selection(handle); break;
    case 5: shade_Director_add_date(handle, 1, 720, 1); break;
    case 6: shade_Director_remove_date(handle, 0); break;
    case 7: shade_Director_set_days(handle, 0, 1); break;
    case 8: shade_Director_show_date(handle, 0); break;
    case 9: shade_Director_report_edit(handle, &whole_day); break;
    case 10: shade_Director_report_edit_on(handle, 0, &whole_day); break;
    case 11: shade_Director_report_render(handle, 1, {nullptr, 0}); break;
    case 12: shade_Director_update(handle); break;
    case 13: shade_Director_totals(handle, 0); break;
    case 14: shade_Director_totals_on(handle, 0, 0); break;
    case 15: shade_Director_season(handle, 0); break;
    case 16: shade_Director_is_settled(handle); break;
  }
}

struct Module {
  decltype(&::settle) settle;
  decltype(&::reach) reach;
  decltype(&::study) study;
  decltype(&::make) make;
  decltype(&::destroy) destroy;
  decltype(&::play) play;
  decltype(&::call_plainly) call_plainly;
};

static const Module this_module{settle, reach, study, make, destroy, play, call_plainly};
