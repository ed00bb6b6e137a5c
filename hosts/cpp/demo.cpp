// Studies a small garden, drags a tree across it, and prints the totals as they improve.
#include <cinttypes>
#include <cstdio>
#include <string>

#include "designer.hpp"

using namespace garden;

static void show(const Designer &designer, const char *title) {
  std::printf("\n%s (%" PRId64 " renders requested so far, %" PRId64 " canceled)\n", title,
              designer.requested(), designer.canceled());

  constexpr std::int64_t width = 40;
  for (auto [id, totals] : designer.shown()) {
    std::string bar(totals.sunny * width / day_length, '#');
    bar.resize((totals.sunny + totals.unresolved) * width / day_length, '?');
    bar.resize(width, '.');

    const Bed &bed = designer.garden().beds[id];
    std::printf("  %-9s %s %4.1f h of sun", bed.name, bar.c_str(), totals.sunny / 60.0);
    if (totals.unresolved > 0) std::printf(", %" PRId64 " min unresolved", totals.unresolved);
    std::puts(bed.is_visible ? "" : " (hidden)");
  }
}

static void refine(Designer &designer, int renders) {
  for (int i = 0; i < renders; i++) designer.refine();
}

int main() {
  std::puts("# is sun, ? is unresolved and . is shade");
  Designer designer(sample_garden(), /*coarse_step=*/30, /*threads=*/4);
  refine(designer, 20);
  show(designer, "Partway through the coarse times");
  while (designer.refine()) {}
  show(designer, "Settled");

  for (double x = -3; x <= 5; x++) {
    refine(designer, 3);
    designer.move_tree(0, x, 0);
  }
  show(designer, "Just after dragging a tree from the roses to the tomatoes");
  refine(designer, 30);
  show(designer, "30 renders later");
  while (designer.refine()) {}
  show(designer, "Settled");
}
