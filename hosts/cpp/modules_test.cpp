// A program, two shared libraries and a plug-in each link their own copy of the library. The
// argument is the plug-in's path.
#include <dlfcn.h>

#include "module.hpp"

extern "C" const Module *first_library(), *second_library();

struct PlugIn {
  explicit PlugIn(const char *path) : file(dlopen(path, RTLD_NOW)) {
    CHECK(file != nullptr);
    module = reinterpret_cast<const Module *(*)()>(dlsym(file, "plug_in"))();
  }
  ~PlugIn() { CHECK(dlclose(file) == 0); }

  void *file;
  const Module *module;
};

static bool same(shade::Totals a, shade::Totals b) {
  return a.sunny == b.sunny && a.shaded == b.shaded && a.unresolved == b.unresolved;
}

static void each_module_studies_its_own_garden() {
  for (auto [beds, dates] : {std::pair{9, 1}, {60, 8}, {1, 9}, {4, 12}}) {
    for (const Module *module : {&this_module, first_library(), second_library()}) {
      std::vector<shade::Totals> seasons = module->study(beds, dates);
      for (int bed = 0; bed < beds; bed++) CHECK(same(seasons.at(bed), {720 * dates, 0, 0}));
    }
  }
}

static void a_plug_in_is_lent_the_director(const char *path) {
  constexpr int beds = 60;
  shade::Director director(module_settings);
  plant(director, beds, 1);
  settle(director, -1, -1);

  PlugIn plug_in(path);
  plug_in.module->reach(director, beds, 100, 200);
  for (int bed = 0; bed < beds; bed++) CHECK(same(director.totals(bed), {601, 0, 119}));
  plug_in.module->settle(director, 100, 200);
  for (int bed = 0; bed < beds; bed++) CHECK(same(director.totals(bed), {619, 101, 0}));
}

int main(int count, char **arguments) {
  CHECK(count == 2);
  each_module_studies_its_own_garden();
  a_plug_in_is_lent_the_director(arguments[1]);
}
