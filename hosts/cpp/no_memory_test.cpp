// Fails each of the C++ allocations that shade.hpp makes in a study, one in each run, in a program
// that catches std::bad_alloc and calls again. The process may end, but may not go on with anything
// lost.
#include <sys/wait.h>
#include <unistd.h>

#include <exception>
#include <new>

#include "check.hpp"
#include "shade.hpp"

static bool is_in_call = false;
static int allocations = 0, failing_allocation = -1;

// If these are inlined, GCC takes them for a mismatched pair.
[[gnu::noinline]] void *operator new(std::size_t size) {
  if (is_in_call && allocations++ == failing_allocation) throw std::bad_alloc();
  void *block = std::malloc(size);
  CHECK(block != nullptr);
  return block;
}
[[gnu::noinline]] void operator delete(void *block) noexcept { std::free(block); }
[[gnu::noinline]] void operator delete(void *block, std::size_t) noexcept { std::free(block); }

template <class Call>
static auto with_retry(Call call) {
  struct InCall {
    InCall() { is_in_call = true; }
    ~InCall() { is_in_call = false; }
  } in_call;

  try {
    return call();
  } catch (const std::bad_alloc &) {
    return call();
  }
}

// Makes every kind of call, and returns all the numbers that it was told.
static std::vector<std::int64_t> study() {
  constexpr shade::BedId rose = 7, herb = 8;
  std::vector<std::int64_t> told;
  shade::Director director = with_retry([] { return shade::Director({121, 60, 3}); });
  for (shade::BedId bed : {rose, herb}) with_retry([&] { director.add_bed(bed, true); });
  with_retry([&] { director.set_visible(herb, false); });

  for (int frame = 0; frame < 10; frame++) {
    shade::Update update = with_retry([&] { return director.update(); });
    told.insert(told.end(), update.canceled.begin(), update.canceled.end());
    for (auto [bed, totals] : update.totals) told.insert(told.end(), {bed, totals.sunny, totals.shaded});

    // The first renders are left running, so that the next update has some to cancel.
    if (frame == 0) {
      with_retry([&] { director.report_edit({rose, 0, 120}); });
      with_retry([&] { director.remove_bed(herb); });
      continue;
    }

    for (const shade::Request &request : update.requests) {
      std::vector lights(request.beds.size(), request.minute < 50 ? shade::Light::sun : shade::Light::shade);
      std::int64_t counted = with_retry([&] { return director.report_render(request.id, lights); });
      told.insert(told.end(), {request.id, request.minute, counted});
    }
  }

  try {
    with_retry([&] { director.remove_bed(herb); });
  } catch (const shade::Refused &refused) {
    told.push_back(refused.problem);
  }

  CHECK(with_retry([&] { return director.is_settled() && director.totals(rose).sunny == 50; }));

  with_retry([&] { director.clear_selection(); });
  with_retry([&] { director.select_bed(rose); });
  with_retry([&] { director.add_date(5, 61, 1); });
  with_retry([&] { director.set_days(5, 30); });
  with_retry([&] { director.show_date(5); });
  with_retry([&] { director.remove_date(0); });
  with_retry([&] { director.report_edit_on(5, {rose, 0, 60}); });
  shade::Update update = with_retry([&] { return director.update(); });
  told.insert(told.end(), {update.requests.at(0).date, update.seasons.at(0).totals.unresolved});
  CHECK(with_retry([&] { return director.season(rose).unresolved == 30 * director.totals_on(5, rose).unresolved; }));
  return told;
}

int main() {
  const std::vector<std::int64_t> expected = study();
  const int count = allocations;
  CHECK(count > 0);

  for (failing_allocation = 0; failing_allocation < count; failing_allocation++) {
    pid_t child = fork();
    CHECK(child >= 0);
    if (child == 0) {
      allocations = 0;
      // It may only end in the call that ran out, and not for some later exception.
      std::set_terminate([] { std::_Exit(is_in_call && allocations == failing_allocation + 1 ? 0 : 1); });
      CHECK(study() == expected);
      std::_Exit(0);
    }

    int status = -1;
    CHECK(waitpid(child, &status, 0) == child && status == 0);
  }
}
