// Studies a small garden from March to October, drags a tree across it, and prints June's totals and
// the season's as they improve.
#include <cinttypes>
#include <cstdio>
#include <string>

#include "designer.hpp"

using namespace garden;

// Prints the average hours of sun a day, and how many more there may turn out to be.
static void show_hours(shade::Totals totals, std::int64_t days) {
  std::printf(" %4.1f h", totals.sunny / 60.0 / days);
  if (totals.unresolved > 0) std::printf(" +%4.1f?", totals.unresolved / 60.0 / days);
}

static void show(const Designer &designer, const char *title) {
  std::printf("\n%s (%" PRId64 " renders requested so far, %" PRId64 " canceled)\n", title,
              designer.requested(), designer.canceled());

  std::int64_t days = 0;
  for (const Date &date : designer.garden().dates) days += date.days;

  constexpr std::int64_t width = 30;
  const Date &shown = designer.garden().dates[0];
  for (auto [id, totals] : designer.shown()) {
    std::string bar(totals.sunny * width / shown.day_length, '#');
    bar.resize((totals.sunny + totals.unresolved) * width / shown.day_length, '?');
    bar.resize(width, '.');

    const Bed &bed = designer.garden().beds[id];
    std::printf("  %-9s %s %s", bed.name, bar.c_str(), shown.name);
    show_hours(totals, 1);
    std::printf("  season");
    show_hours(designer.seasons().at(id), days);
    std::puts(bed.is_visible ? "" : " (hidden)");
  }
}

static void refine(Designer &designer, int renders) {
  for (int i = 0; i < renders; i++) designer.refine();
}

int main() {
  std::puts("# is sun, ? is unresolved and . is shade. The hours are of sun a day, on average.");
  Designer designer(sample_season(), /*coarse_step=*/30, /*threads=*/4);
  refine(designer, 20);
  show(designer, "Partway through the coarse times");
  while (designer.refine()) {}
  show(designer, "Settled");

  for (double x = -3; x <= 5; x++) {
    refine(designer, 3);
    designer.move_tree(0, x, 0);
  }
  show(designer, "Just after dragging a tree from the roses to the tomatoes");
  refine(designer, 300);
  show(designer, "300 renders later");
  while (designer.refine()) {}
  show(designer, "Settled");
}
