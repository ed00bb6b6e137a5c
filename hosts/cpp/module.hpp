// What each module of modules_test.cpp can do with a Director. All of it is static, so that each
// module that includes this has its own copy, which calls the library from there.
#pragma once

#include <vector>

#include "check.hpp"
#include "shade.hpp"

constexpr shade::Settings module_settings{720, 30, 4};

static void plant(shade::Director &director, int beds, int dates) {
  for (int date = 1; date < dates; date++) director.add_date(date, 720, 1);
  for (int bed = 0; bed < beds; bed++) director.add_bed(bed, true);
}

// Every bed is shaded from minute `first` to `last`.
static void settle(shade::Director &director, int first, int last) {
  while (!director.is_settled()) {
    std::vector<shade::Request> requests = director.update().requests;
    CHECK(!requests.empty());
    for (const shade::Request &request : requests) {
      bool is_shaded = first <= request.minute && request.minute <= last;
      std::vector lights(request.beds.size(), is_shaded ? shade::Light::shade : shade::Light::sun);
      director.report_render(request.id, lights);
    }
  }
}

static void reach(shade::Director &director, int beds, int first, int last) {
  for (int bed = 0; bed < beds; bed++) director.report_edit({bed, first, last});
}

// Returns each bed's season in a sunny garden of the module's own.
static std::vector<shade::Totals> study(int beds, int dates) {
  shade::Director director(module_settings);
  plant(director, beds, dates);
  settle(director, -1, -1);

  std::vector<shade::Totals> seasons;
  for (int bed = 0; bed < beds; bed++) seasons.push_back(director.season(bed));
  return seasons;
}

struct Module {
  decltype(&::settle) settle;
  decltype(&::reach) reach;
  decltype(&::study) study;
};

static const Module this_module{settle, reach, study};
