#include <cstdio>
#include "shade.hpp"

// Stands in for your renderer. The bed is shaded for two hours from `shade_start`.
static void study(shade::Director &director, int shade_start) {
  while (!director.is_settled()) {
    for (const shade::Request &request : director.update().requests) {
      bool is_shaded = shade_start <= request.minute && request.minute < shade_start + 120;
      std::vector lights(request.beds.size(), is_shaded ? shade::Light::shade : shade::Light::sun);
      director.report_render(request.id, lights);
    }
  }
}

int main() {
  shade::Director director({/*day_length=*/720, /*coarse_step=*/30, /*max_renders=*/4});
  director.add_bed(1, /*is_visible=*/true);
  study(director, 200);

  // A tree moves. The reaches cover where its shadow was, and where it is now.
  director.report_edit({/*bed=*/1, /*first=*/200, /*last=*/319});
  director.report_edit({/*bed=*/1, /*first=*/660, /*last=*/779});
  study(director, 660);
  std::printf("%d minutes of sun\n", int(director.totals(1).sunny));
}
