// Several threads edit and report at once, through a Director that a mutex guards, as README.md
// allows. Two such studies run side by side, with no lock between them.
#include <chrono>
#include <deque>
#include <mutex>
#include <optional>
#include <thread>

#include "check.hpp"
#include "shade.hpp"

using shade::Light;

constexpr std::int64_t day_length = 200, beds = 2, renderers = 3;

// On a busy machine, a yield would wait out other programs' whole turns.
static void let_others_run() { std::this_thread::sleep_for(std::chrono::microseconds(10)); }

class Study {
 public:
  Study() : director_({day_length, /*coarse_step=*/1, renderers}) {
    for (shade::BedId bed = 0; bed < beds; bed++) director_.add_bed(bed, bed == 0);
  }

  // Each bed's shadow grows by a minute a frame, so a stale sample would leave too much sun.
  void drag(shade::BedId bed, std::int64_t frames) {
    for (std::int64_t minute = 0; minute < frames; minute++) {
      let_others_run();
      std::lock_guard lock(mutex_);
      shade_end_[bed] = minute + 1;
      director_.report_edit({bed, minute, minute});
    }
    std::lock_guard lock(mutex_);
    dragging_--;
  }

  void render_until_settled() {
    while (!is_over()) {
      std::optional<Render> render = take_render();
      let_others_run();
      std::lock_guard lock(mutex_);
      if (render) director_.report_render(render->id, render->lights);
    }
  }

  shade::Totals totals(shade::BedId bed) {
    std::lock_guard lock(mutex_);
    return director_.totals(bed);
  }

 private:
  struct Render {
    shade::RequestId id;
    std::vector<Light> lights;
  };

  bool is_over() {
    std::lock_guard lock(mutex_);
    return dragging_ == 0 && director_.is_settled();
  }

  // A render sees the garden as it was at its update, and is reported even if it was canceled.
  std::optional<Render> take_render() {
    std::lock_guard lock(mutex_);
    for (const shade::Request &request : director_.update().requests) {
      Render &render = waiting_.emplace_back(Render{request.id, {}});
      for (shade::BedId bed : request.beds) {
        render.lights.push_back(request.minute < shade_end_[bed] ? Light::shade : Light::sun);
      }
    }
    if (waiting_.empty()) return std::nullopt;
    Render render = std::move(waiting_.front());
    waiting_.pop_front();
    return render;
  }

  std::mutex mutex_;
  shade::Director director_;
  std::deque<Render> waiting_;
  std::int64_t shade_end_[beds] = {}, dragging_ = beds;
};

static void run_studies() {
  for (std::int64_t frames = 5; frames <= day_length / beds; frames += 5) {
    Study study;
    std::vector<std::thread> threads;
    for (std::int64_t i = 0; i < renderers; i++) {
      threads.emplace_back([&] { study.render_until_settled(); });
    }
    for (shade::BedId bed = 0; bed < beds; bed++) {
      threads.emplace_back([&, bed] { study.drag(bed, frames * (bed + 1)); });
    }
    for (std::thread &thread : threads) thread.join();

    for (shade::BedId bed = 0; bed < beds; bed++) {
      shade::Totals totals = study.totals(bed);
      CHECK(totals.shaded == frames * (bed + 1) && totals.sunny == day_length - totals.shaded);
    }
  }
}

int main() {
  std::thread other(run_studies);
  run_studies();
  other.join();
}
