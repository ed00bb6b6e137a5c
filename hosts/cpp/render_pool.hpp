// Stands in for a design program's rendering threads. They never call the Director.
#pragma once

#include <algorithm>
#include <condition_variable>
#include <deque>
#include <memory>
#include <mutex>
#include <thread>

#include "garden.hpp"

namespace garden {

struct Render {
  shade::RequestId id;
  std::vector<shade::Light> lights;
};

class RenderPool {
 public:
  explicit RenderPool(std::int64_t threads) {
    for (std::int64_t i = 0; i < threads; i++) threads_.emplace_back([this] { work(); });
  }

  ~RenderPool() {
    {
      std::lock_guard lock(mutex_);
      is_closing_ = true;
    }
    changed_.notify_all();
    for (std::thread &thread : threads_) thread.join();
  }

  void start(shade::Request request, std::shared_ptr<const Garden> garden) {
    std::lock_guard lock(mutex_);
    jobs_.push_back({std::move(request), std::move(garden)});
    changed_.notify_all();
  }

  // A render that has begun runs to its end. The Director won't count it.
  void cancel(shade::RequestId id) {
    std::lock_guard lock(mutex_);
    auto job = std::find_if(jobs_.begin(), jobs_.end(), [&](Job &j) { return j.request.id == id; });
    if (job != jobs_.end()) jobs_.erase(job);
  }

  // Returns how many renders are waiting for a thread.
  std::size_t backlog() const {
    std::lock_guard lock(mutex_);
    return jobs_.size();
  }

  Render wait_for_render() {
    std::unique_lock lock(mutex_);
    changed_.wait(lock, [&] { return !finished_.empty(); });
    Render render = std::move(finished_.front());
    finished_.pop_front();
    return render;
  }

 private:
  struct Job {
    shade::Request request;
    std::shared_ptr<const Garden> garden;
  };

  void work() {
    std::unique_lock lock(mutex_);
    while (true) {
      changed_.wait(lock, [&] { return is_closing_ || !jobs_.empty(); });
      if (is_closing_) return;
      Job job = std::move(jobs_.front());
      jobs_.pop_front();

      lock.unlock();
      Render render{job.request.id, {}};
      for (shade::BedId bed : job.request.beds) {
        render.lights.push_back(job.garden->light(job.request.date, bed, job.request.minute));
      }
      lock.lock();

      finished_.push_back(std::move(render));
      changed_.notify_all();
    }
  }

  mutable std::mutex mutex_;
  std::condition_variable changed_;
  std::deque<Job> jobs_;
  std::deque<Render> finished_;
  bool is_closing_ = false;
  std::vector<std::thread> threads_;
};

}  // namespace garden
