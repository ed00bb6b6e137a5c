// Checks that each call, result and refusal gets across to C++.
#include <utility>

#include "check.hpp"
#include "shade.hpp"

using shade::Light;

constexpr shade::BedId rose = 7, herb = -8;
constexpr shade::Settings short_day{121, 60, 3};

template <class Call>
static bool is_refused(shade_Problem problem, Call call) {
  try {
    call();
  } catch (const shade::Refused &refused) {
    return refused.problem == problem;
  }
  return false;
}

static void a_study_settles() {
  shade::Director director(short_day);
  director.add_bed(rose, true);
  director.add_bed(herb, false);

  shade::Update update = director.update();
  CHECK(update.canceled.empty() && update.requests.size() == 3 && !director.is_settled());
  CHECK(update.requests[1].minute == 60);
  CHECK(update.requests[1].beds == std::vector{rose, herb});
  for (const shade::Request &request : update.requests) {
    CHECK(director.report_render(request.id, {Light::sun, Light::shade}) == 2);
  }

  update = director.update();
  CHECK(update.requests.empty() && update.totals.size() == 2 && director.is_settled());
  CHECK(update.totals[1].bed == herb && same(update.totals[1].totals, {0, 121, 0}));
  CHECK(same(director.totals(rose), {121, 0, 0}));
}

static void an_edit_cancels_a_render() {
  shade::Director director(short_day);
  director.add_bed(rose, false);
  director.set_visible(rose, true);
  shade::RequestId stale = director.update().requests[1].id;

  director.report_edit({rose, 60, 60});
  CHECK(director.update().canceled == std::vector{stale});
  CHECK(director.report_render(stale, {Light::sun}) == 0);

  director.remove_bed(rose);
  CHECK(director.update().canceled.size() == 3);
}

// Settles both beds in the sun, and edits each at a different time so that they share no render.
// Returns the beds of the two requests that follow, most urgent first.
static std::vector<shade::BedId> order_of_refinement(shade::Director &director) {
  for (const shade::Request &request : director.update().requests) {
    director.report_render(request.id, {Light::sun, Light::sun});
  }
  CHECK(director.is_settled());

  director.report_edit({rose, 20, 30});
  director.report_edit({herb, 80, 90});
  std::vector<shade::BedId> order;
  for (const shade::Request &request : director.update().requests) {
    order.insert(order.end(), request.beds.begin(), request.beds.end());
  }
  return order;
}

static void a_bed_that_is_added_as_visible_goes_first(shade::BedId visible, shade::BedId hidden) {
  shade::Director director(short_day);
  director.add_bed(hidden, false);
  director.add_bed(visible, true);
  CHECK(order_of_refinement(director) == std::vector{visible, hidden});
}

static void a_bed_that_comes_into_view_goes_first(shade::BedId visible, shade::BedId hidden) {
  shade::Director director(short_day);
  director.add_bed(hidden, true);
  director.add_bed(visible, false);
  director.set_visible(hidden, false);
  director.set_visible(visible, true);
  CHECK(order_of_refinement(director) == std::vector{visible, hidden});
}

static void the_selected_bed_goes_first(bool is_cleared) {
  shade::Director director(short_day);
  director.add_bed(rose, true);
  director.add_bed(herb, true);
  director.select_bed(herb);
  if (is_cleared) director.clear_selection();
  CHECK(order_of_refinement(director) == (is_cleared ? std::vector{rose, herb} : std::vector{herb, rose}));
}

static void mistakes_are_refused() {
  CHECK(is_refused(shade_Problem_bad_day_length, [] { shade::Director({1441, 60, 1}); }));
  CHECK(is_refused(shade_Problem_bad_coarse_step, [] { shade::Director({600, 0, 1}); }));
  CHECK(is_refused(shade_Problem_bad_max_renders, [] { shade::Director({600, 60, 0}); }));

  shade::Director director(short_day);
  director.add_bed(rose, true);
  shade::RequestId id = director.update().requests[0].id;
  CHECK(is_refused(shade_Problem_duplicate_bed, [&] { director.add_bed(rose, true); }));
  CHECK(is_refused(shade_Problem_unknown_bed, [&] { director.totals(herb); }));
  CHECK(is_refused(shade_Problem_unknown_bed, [&] { director.season(herb); }));
  CHECK(is_refused(shade_Problem_unknown_bed, [&] { director.remove_bed(herb); }));
  CHECK(is_refused(shade_Problem_unknown_bed, [&] { director.set_visible(herb, true); }));
  CHECK(is_refused(shade_Problem_unknown_bed, [&] { director.select_bed(herb); }));
  CHECK(is_refused(shade_Problem_backward_reach, [&] { director.report_edit({rose, 1, 0}); }));
  CHECK(is_refused(shade_Problem_wrong_light_count, [&] { director.report_render(id, {}); }));
  CHECK(director.report_render(id, {Light::sun}) == 1);
}

static void each_date_is_studied() {
  shade::Director director(short_day);
  director.add_bed(rose, true);
  director.add_date(5, 61, 30);
  director.show_date(5);

  shade::Update update = director.update();
  CHECK(update.requests[0].date == 5 && update.requests[1].date == 5 && update.requests[2].date == 0);
  CHECK(update.totals.size() == 2 && update.totals[0].date == 0 && update.totals[1].date == 5);
  for (const shade::Request &request : update.requests) director.report_render(request.id, {Light::shade});
  CHECK(same(director.totals_on(5, rose), {0, 61, 0}));

  director.report_edit_on(5, {rose, 0, 0});
  CHECK(same(director.totals_on(5, rose), {0, 1, 60}) && same(director.totals(rose), {0, 1, 120}));

  director.set_days(0, 10);
  update = director.update();
  CHECK(update.seasons.size() == 1 && update.seasons[0].bed == rose);
  CHECK(same(update.seasons[0].totals, {0, 40, 3000}) && same(director.season(rose), {0, 40, 3000}));

  CHECK(is_refused(shade_Problem_date_is_shown, [&] { director.remove_date(5); }));
  director.remove_date(0);
  CHECK(is_refused(shade_Problem_unknown_date, [&] { director.totals(rose); }));
}

static void mistakes_about_dates_are_refused() {
  shade::Director director(short_day);
  director.add_bed(rose, true);
  for (std::int64_t number : {INT64_MIN, INT64_MAX}) {
    CHECK(is_refused(shade_Problem_bad_date, [&] { director.add_date(number, 61, 1); }));
    CHECK(is_refused(shade_Problem_bad_day_length, [&] { director.add_date(5, number, 1); }));
    CHECK(is_refused(shade_Problem_bad_day_count, [&] { director.add_date(5, 61, number); }));
    CHECK(is_refused(shade_Problem_unknown_date, [&] { director.show_date(number); }));
    CHECK(is_refused(shade_Problem_bad_day_count, [&] { director.set_days(0, number); }));
    CHECK(is_refused(shade_Problem_unknown_date, [&] { director.set_days(number, 1); }));
    CHECK(is_refused(shade_Problem_unknown_date, [&] { director.remove_date(number); }));
    CHECK(is_refused(shade_Problem_unknown_date, [&] { director.totals_on(number, rose); }));
    CHECK(is_refused(shade_Problem_unknown_date, [&] { director.report_edit_on(number, {rose, 0, 1}); }));
  }
  CHECK(is_refused(shade_Problem_duplicate_date, [&] { director.add_date(0, 61, 1); }));
}

// The C interface would end the process for a Light that has no name.
static void any_byte_is_a_light_or_is_refused(std::uint8_t byte, std::size_t position) {
  shade::Director director(short_day);
  director.add_bed(rose, true);
  director.add_bed(herb, true);
  shade::RequestId id = director.update().requests[0].id;

  std::vector lights(2, Light::sun);
  lights[position] = Light{byte};
  if (lights[position] != Light::sun && lights[position] != Light::shade) {
    for (shade::RequestId reported : {id, id + 99}) {
      CHECK(is_refused(shade_Problem_bad_light, [&] { director.report_render(reported, lights); }));
    }
    lights[position] = Light::sun;
  }
  CHECK(director.report_render(id, lights) == 2);
}

static void the_most_extreme_numbers_get_across() {
  constexpr std::int64_t low = INT64_MIN, high = INT64_MAX;
  CHECK(is_refused(shade_Problem_bad_coarse_step, [] { shade::Director({1440, low, 1}); }));
  CHECK(is_refused(shade_Problem_bad_max_renders, [] { shade::Director({1440, 1, low}); }));

  for (std::int64_t number : {low, high}) {
    CHECK(is_refused(shade_Problem_bad_day_length, [&] { shade::Director({number, 1, 1}); }));

    shade::Director director({1440, high, high});
    director.add_bed(number, false);
    director.set_visible(number, true);
    director.select_bed(number);
    director.report_edit({number, low, high});
    CHECK(is_refused(shade_Problem_backward_reach, [&] { director.report_edit({number, high, low}); }));
    CHECK(director.report_render(number, {}) == 0);
    for (const shade::Request &request : director.update().requests) {
      CHECK(director.report_render(request.id, {Light::sun}) == 1);
    }
    CHECK(same(director.totals(number), {1440, 0, 0}));
    director.remove_bed(number);
  }
}

int main() {
  a_study_settles();
  an_edit_cancels_a_render();
  for (auto [visible, hidden] : {std::pair{rose, herb}, std::pair{herb, rose}}) {
    a_bed_that_is_added_as_visible_goes_first(visible, hidden);
    a_bed_that_comes_into_view_goes_first(visible, hidden);
  }
  for (bool is_cleared : {false, true}) the_selected_bed_goes_first(is_cleared);
  mistakes_are_refused();
  each_date_is_studied();
  mistakes_about_dates_are_refused();
  for (int byte = 0; byte < 256; byte++) {
    for (std::size_t position : {0, 1}) any_byte_is_a_light_or_is_refused(byte, position);
  }
  the_most_extreme_numbers_get_across();
}
