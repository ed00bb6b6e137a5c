// A design program that knows nothing of dates. It uses shade.hpp in the ways that a new field or a
// new overload would break, and has to go on building without a warning.
#include <functional>

#include "check.hpp"
#include "shade.hpp"

constexpr shade::BedId rose = 7;

static void results_can_be_taken_apart() {
  shade::Director director({121, 60, 1});
  director.add_bed(rose, true);

  auto [canceled, requests, changes] = director.update();
  CHECK(canceled.empty() && requests.size() == 1 && changes.size() == 1);
  for (const auto &[id, minute, beds] : requests) CHECK(id == 1 && minute == 0 && beds == std::vector{rose});
  for (auto [bed, totals] : changes) {
    auto [sunny, shaded, unresolved] = totals;
    CHECK(bed == rose && sunny == 0 && shaded == 0 && unresolved == 121);
  }

  // A name that's bound by reference is the field itself.
  auto &[id, minute, beds] = requests[0];
  beds.clear();
  CHECK(&id == &requests[0].id && &minute == &requests[0].minute && requests[0].beds.empty());
}

static void values_can_be_built_by_position() {
  shade::Update update{{4}, {{5, 60, {rose}}}, {{rose, {1, 2, 3}}}};
  CHECK(update.canceled[0] == 4 && update.requests[0].minute == 60 && update.requests[0].beds[0] == rose);
  CHECK(update.totals[0].bed == rose && update.totals[0].totals.unresolved == 3);

  CHECK(shade::BedTotals({rose, {1, 2, 3}}).bed == rose);
  update.totals.push_back({rose, 4, 5, 6});
  CHECK(update.totals[1].bed == rose && update.totals[1].totals.unresolved == 6);

  auto [day_length, coarse_step, max_renders] = shade::Settings{121, 60, 1};
  auto [bed, first, last] = shade::Reach{rose, 10, 20};
  CHECK(day_length == 121 && coarse_step == 60 && max_renders == 1 && bed == rose && first == 10 && last == 20);
}

static void methods_can_be_passed_by_name() {
  shade::Director director({121, 60, 1});
  director.add_bed(rose, true);
  std::invoke(&shade::Director::report_edit, director, shade::Reach{rose, 0, 120});
  CHECK(std::invoke(&shade::Director::totals, director, rose).unresolved == 121);
}

static std::int64_t minutes_of(const shade_BedTotals &plain) { return plain.totals.unresolved; }

static void totals_can_be_passed_as_the_plain_record() {
  shade::Director director({121, 60, 1});
  director.add_bed(rose, true);
  CHECK(minutes_of(director.update().totals.at(0)) == 121);
}

static void totals_can_be_in_a_union() {
  union {
    shade::BedTotals changed;
    int key;
  } event;

  event.changed = {rose, {1, 2, 3}};
  CHECK(event.changed.bed == rose && event.changed.totals.unresolved == 3);
}

// These have the changes that README.md asks for.
static void the_exceptions_build_once_changed() {
  struct Job : shade::Request {};
  Job job{{5, 60, {rose}}};
  auto [id, minute, beds] = static_cast<shade::Request &>(job);
  CHECK(id == 5 && minute == 60 && beds == std::vector{rose});

  shade_BedTotals plain = shade::BedTotals{rose, {1, 2, 3}};
  auto [bed, totals] = shade::BedTotals(plain);
  CHECK(bed == rose && totals.unresolved == 3);
}

// These were the C interface's own records, so they have to go wherever those do.
template <class Record, class Plain>
constexpr bool stands_for = std::is_trivial_v<Record> && std::is_standard_layout_v<Record> &&
                            sizeof(Record) == sizeof(Plain) && std::is_convertible_v<Record *, Plain *> &&
                            std::is_convertible_v<Plain, Record>;

static_assert(stands_for<shade::Settings, shade_Settings>);
static_assert(stands_for<shade::Reach, shade_Reach>);
static_assert(stands_for<shade::Totals, shade_Totals>);
static_assert(stands_for<shade::BedTotals, shade_BedTotals>);

// A program may have stored these.
static_assert(shade_Problem_bad_day_length == 0 && shade_Problem_bad_light == 7);

int main() {
  results_can_be_taken_apart();
  values_can_be_built_by_position();
  methods_can_be_passed_by_name();
  totals_can_be_passed_as_the_plain_record();
  totals_can_be_in_a_union();
  the_exceptions_build_once_changed();
}
