// A small design program, which shows how to connect a Director to geometry and rendering threads.
#pragma once

#include <map>

#include "render_pool.hpp"

namespace garden {

using TotalsByBed = std::map<shade::BedId, shade::Totals>;

class Designer {
 public:
  Designer(const Garden &garden, std::int64_t coarse_step, std::int64_t threads)
      : garden_(std::make_shared<const Garden>(garden)),
        director_({garden.dates[0].day_length, coarse_step, threads}),
        pool_(threads),
        shown_(garden.dates.size()) {
    director_.set_days(0, garden.dates[0].days);
    for (std::size_t id = 1; id < garden.dates.size(); id++) {
      director_.add_date(id, garden.dates[id].day_length, garden.dates[id].days);
    }
    for (std::size_t id = 0; id < garden.beds.size(); id++) {
      director_.add_bed(id, garden.beds[id].is_visible);
    }
    follow_update();
  }

  void move_tree(std::size_t index, double x, double y) {
    // Renders that are under way keep the old garden, and new ones get the edited copy.
    auto edited = std::make_shared<Garden>(*garden_);
    Tree before = edited->trees[index];
    Tree after = edited->trees[index] = {x, y, before.height, before.radius};
    garden_ = edited;

    // The shadow is different on each date, so each has its own reaches.
    for (std::size_t date = 0; date < garden_->dates.size(); date++) {
      for (const Tree &tree : {before, after}) {
        for (const shade::Reach &reach : garden_->reach_of(tree, garden_->dates[date])) {
          director_.report_edit_on(date, reach);
        }
      }
    }
    follow_update();
  }

  // Waits for one render and reports it. Returns false if the study needs no more.
  bool refine() {
    if (director_.is_settled()) return false;
    Render render = pool_.wait_for_render();
    director_.report_render(render.id, render.lights);
    follow_update();
    return true;
  }

  const Garden &garden() const { return *garden_; }
  const TotalsByBed &shown(shade::DateId date = 0) const { return shown_[date]; }
  const TotalsByBed &seasons() const { return seasons_; }
  std::int64_t requested() const { return requested_; }
  std::int64_t canceled() const { return canceled_; }
  std::size_t backlog() const { return pool_.backlog(); }

 private:
  void follow_update() {
    shade::Update update = director_.update();
    for (shade::RequestId id : update.canceled) pool_.cancel(id);
    for (const shade::Request &request : update.requests) pool_.start(request, garden_);
    for (const shade::BedTotals &changed : update.totals) shown_[changed.date][changed.bed] = changed.totals;
    for (const shade::BedSeason &changed : update.seasons) seasons_[changed.bed] = changed.totals;
    requested_ += update.requests.size();
    canceled_ += update.canceled.size();
  }

  std::shared_ptr<const Garden> garden_;
  shade::Director director_;
  RenderPool pool_;
  std::vector<TotalsByBed> shown_;
  TotalsByBed seasons_;
  std::int64_t requested_ = 0, canceled_ = 0;
};

}  // namespace garden
