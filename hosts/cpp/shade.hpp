// The library as a C++17 class, shade::Director. README.md shows how to use it, and shade.h, which the
// build writes, has more on each call.
//
// All that a design program needs comes first. The rest of the file is marked as the implementation.
#pragma once

#include <atomic>
#include <cstdint>
#include <memory>
#include <stdexcept>
#include <tuple>
#include <type_traits>
#include <utility>
#include <vector>

// The C types are hidden by default, and GCC then warns about every class that holds one.
#ifndef STET_HIDES_NOTHING
#define STET_HIDES_NOTHING
#endif
#include "shade.h"

namespace shade {

using BedId = std::int64_t;
using DateId = std::int64_t;
using RequestId = std::int64_t;
using Settings = shade_Settings;    // day_length, coarse_step, max_renders
using Reach = shade_Reach;          // bed, first, last
using Totals = shade_Totals;        // sunny, shaded, unresolved
using BedSeason = shade_BedSeason;  // bed, totals

enum class Light : shade_Light { sun = shade_Light_sun, shade = shade_Light_shade };

struct Update;

// Only Director's private members use these.
namespace linking {
struct Calls;
struct Module;
struct Release {
  void operator()(Module *module) const;
};
}  // namespace linking

// The study of one garden. Tell it what has happened, and then call `update` to learn what to do.
// A mistaken call throws Refused.
//
// Like a standard container, it has no lock. Call it from one thread, or guard it with a mutex.
class Director {
 public:
  explicit Director(const Settings &settings);
  ~Director();
  Director(const Director &) = delete;
  Director &operator=(const Director &) = delete;

  // Say which beds there are, which the designer can see, and which one goes first.
  void add_bed(BedId bed, bool is_visible);
  void remove_bed(BedId bed);
  void set_visible(BedId bed, bool is_visible);
  void select_bed(BedId bed);
  void clear_selection();

  // Say which dates there are, how many days of the season each stands for, and which is shown.
  void add_date(DateId date, std::int64_t day_length, std::int64_t days);
  void remove_date(DateId date);
  void set_days(DateId date, std::int64_t days);
  void show_date(DateId date);

  // Say when an edit may have changed the light on a bed. A call that names no date means date 0.
  // These aren't overloads, which would break `&Director::report_edit`.
  void report_edit(const Reach &reach);
  void report_edit_on(DateId date, const Reach &reach);

  // Takes one light for each of the request's beds, and returns how many of them were counted.
  std::int64_t report_render(RequestId id, const std::vector<Light> &lights);

  // Returns what to do about all that has been reported since the last update.
  Update update() noexcept;

  Totals totals(BedId bed) const;
  Totals totals_on(DateId date, BedId bed) const;
  Totals season(BedId bed) const;
  bool is_settled() const;

 private:
  template <class Result>
  static Result checked(Result result, int failed_kind);
  static void check(shade_NothingOrProblem result);
  template <class List>
  static std::vector<std::remove_pointer_t<decltype(List::data)>> to_vector(const List &list);
  const linking::Calls &calls() const;

  std::unique_ptr<linking::Module, linking::Release> maker_;
  shade_Director handle_;
};

// One sun position to render, and the beds to measure in it.
struct Request {
  RequestId id;
  std::int64_t minute;
  std::vector<BedId> beds;
  DateId date = 0;
};

// It has the C record's fields, which are bed, totals and date. The constructors let a program leave
// out the date with no warning. A default for the field would too, but would keep it out of a union.
struct BedTotals : shade_BedTotals {
  BedTotals() = default;
  constexpr BedTotals(BedId of_bed, Totals its_totals = {}, DateId on_date = 0)
      : shade_BedTotals{of_bed, its_totals, on_date} {}
  constexpr BedTotals(BedId of_bed, std::int64_t sunny, std::int64_t shaded, std::int64_t unresolved,
                      DateId on_date = 0)
      : BedTotals(of_bed, {sunny, shaded, unresolved}, on_date) {}

  // It's a template so that `BedTotals({bed, totals})` isn't ambiguous.
  template <class Plain, class = std::enable_if_t<std::is_same_v<Plain, shade_BedTotals>>>
  constexpr BedTotals(const Plain &plain) : shade_BedTotals(plain) {}
};

// What the design program should do next.
struct Update {
  std::vector<RequestId> canceled;      // The renders to stop.
  std::vector<Request> requests;        // The renders to start.
  std::vector<BedTotals> totals;        // Those that are new or have changed.
  std::vector<BedSeason> seasons = {};  // Likewise.
};

// A call that throws this has changed nothing.
struct Refused : std::invalid_argument {
  explicit Refused(shade_Problem reason) : invalid_argument(describe(reason)), problem(reason) {}

  shade_Problem problem;

 private:
  static const char *describe(shade_Problem reason);
};

// ==== The implementation. A design program needs nothing from here on. ====

// ---- Linking ----

// Each module that links libshade.a has its own copy of the library, and a Director only works with
// the copy that made it. A method may run in any module, whether the Director was lent or the loader
// chose another module's inline function. So every call goes back through the maker's table.
namespace linking {

struct Calls {
  decltype(&shade_Director_new) make = shade_Director_new;
  decltype(&shade_drop_Director) drop = shade_drop_Director;
  decltype(&shade_drop_Update) drop_update = shade_drop_Update;
  decltype(&shade_Director_add_bed) add_bed = shade_Director_add_bed;
  decltype(&shade_Director_remove_bed) remove_bed = shade_Director_remove_bed;
  decltype(&shade_Director_set_visible) set_visible = shade_Director_set_visible;
  decltype(&shade_Director_select_bed) select_bed = shade_Director_select_bed;
  decltype(&shade_Director_clear_selection) clear_selection = shade_Director_clear_selection;
  decltype(&shade_Director_add_date) add_date = shade_Director_add_date;
  decltype(&shade_Director_remove_date) remove_date = shade_Director_remove_date;
  decltype(&shade_Director_set_days) set_days = shade_Director_set_days;
  decltype(&shade_Director_show_date) show_date = shade_Director_show_date;
  decltype(&shade_Director_report_edit) report_edit = shade_Director_report_edit;
  decltype(&shade_Director_report_edit_on) report_edit_on = shade_Director_report_edit_on;
  decltype(&shade_Director_report_render) report_render = shade_Director_report_render;
  decltype(&shade_Director_update) update = shade_Director_update;
  decltype(&shade_Director_totals) totals = shade_Director_totals;
  decltype(&shade_Director_totals_on) totals_on = shade_Director_totals_on;
  decltype(&shade_Director_season) season = shade_Director_season;
  decltype(&shade_Director_is_settled) is_settled = shade_Director_is_settled;
};

// A Director may outlive the module that made it, so this is on the heap, and is counted. A
// std::shared_ptr would run that module's code to free it.
struct Module {
  std::atomic<const Calls *> calls;  // It's null once the module is unloaded.
  std::atomic<std::int64_t> holders;
};

inline void Release::operator()(Module *module) const {
  if (--module->holders == 0) delete module;
}

// These have to be static, so that the loader doesn't share them between modules.
static constexpr Calls own_calls;
static std::atomic<Module *> own_module;

static inline Module *hold_own_module() {
  Module *module = own_module;
  if (module == nullptr) {
    std::unique_ptr<Module> made(new Module{{&own_calls}, {1}});
    if (own_module.compare_exchange_strong(module, made.get())) module = made.release();
  }
  module->holders++;
  return module;
}

// The priority puts this after the destructors of the module's static objects.
[[gnu::destructor(101)]] static void unload_own_module() {
  std::unique_ptr<Module, Release> module(own_module.exchange(nullptr));
  if (module != nullptr) module->calls = nullptr;
}

}  // namespace linking

// ---- The calls, which free what the C interface returns, and turn refusals into exceptions ----

template <class Result>
inline Result Director::checked(Result result, int failed_kind) {
  if (result.kind == failed_kind) throw Refused(result.failed);
  return result;
}

inline void Director::check(shade_NothingOrProblem result) { checked(result, shade_NothingOrProblem_failed); }

template <class List>
inline std::vector<std::remove_pointer_t<decltype(List::data)>> Director::to_vector(const List &list) {
  return {list.data, list.data + list.size};
}

// Once the maker is unloaded, only the caller's copy is left. It stops the call if it's another one.
inline const linking::Calls &Director::calls() const {
  const linking::Calls *calls = maker_->calls;
  return calls != nullptr ? *calls : linking::own_calls;
}

inline Director::Director(const Settings &settings)
    : maker_(linking::hold_own_module()),
      handle_(checked(calls().make(&settings), shade_DirectorOrProblem_failed).ok) {}
inline Director::~Director() { calls().drop(&handle_); }

inline void Director::add_bed(BedId bed, bool is_visible) { check(calls().add_bed(&handle_, bed, is_visible)); }
inline void Director::remove_bed(BedId bed) { check(calls().remove_bed(&handle_, bed)); }
inline void Director::set_visible(BedId bed, bool is_visible) {
  check(calls().set_visible(&handle_, bed, is_visible));
}
inline void Director::select_bed(BedId bed) { check(calls().select_bed(&handle_, bed)); }
inline void Director::clear_selection() { calls().clear_selection(&handle_); }

inline void Director::add_date(DateId date, std::int64_t day_length, std::int64_t days) {
  check(calls().add_date(&handle_, date, day_length, days));
}
inline void Director::remove_date(DateId date) { check(calls().remove_date(&handle_, date)); }
inline void Director::set_days(DateId date, std::int64_t days) { check(calls().set_days(&handle_, date, days)); }
inline void Director::show_date(DateId date) { check(calls().show_date(&handle_, date)); }

inline void Director::report_edit(const Reach &reach) { check(calls().report_edit(&handle_, &reach)); }
inline void Director::report_edit_on(DateId date, const Reach &reach) {
  check(calls().report_edit_on(&handle_, date, &reach));
}

inline std::int64_t Director::report_render(RequestId id, const std::vector<Light> &lights) {
  for (Light light : lights) {
    // The C interface would end the process for this.
    if (light != Light::sun && light != Light::shade) throw Refused(shade_Problem_bad_light);
  }
  shade_LightSlice slice{reinterpret_cast<const shade_Light *>(lights.data()), lights.size()};
  return checked(calls().report_render(&handle_, id, slice), shade_IntOrProblem_failed).ok;
}

// Running out of memory ends the process here, as it does inside the library. Requests are only
// given once, so a caller that caught std::bad_alloc would wait for them forever.
inline Update Director::update() noexcept {
  shade_Update raw = calls().update(&handle_);
  std::unique_ptr<shade_Update, void (*)(shade_Update *)> owner(&raw, calls().drop_update);

  Update result{to_vector(raw.canceled), {}, {}, to_vector(raw.seasons)};
  for (const shade_Request &request : to_vector(raw.requests)) {
    result.requests.push_back({request.id, request.minute, to_vector(request.beds), request.date});
  }
  result.totals.assign(raw.totals.data, raw.totals.data + raw.totals.size);
  return result;
}

inline Totals Director::totals(BedId bed) const {
  return checked(calls().totals(&handle_, bed), shade_TotalsOrProblem_failed).ok;
}
inline Totals Director::totals_on(DateId date, BedId bed) const {
  return checked(calls().totals_on(&handle_, date, bed), shade_TotalsOrProblem_failed).ok;
}
inline Totals Director::season(BedId bed) const {
  return checked(calls().season(&handle_, bed), shade_TotalsOrProblem_failed).ok;
}
inline bool Director::is_settled() const { return calls().is_settled(&handle_); }

inline const char *Refused::describe(shade_Problem reason) {
  switch (reason) {
    case shade_Problem_bad_day_length: return "day_length has to be from 0 to 1440";
    case shade_Problem_bad_coarse_step: return "coarse_step has to be at least 1";
    case shade_Problem_bad_max_renders: return "max_renders has to be at least 1";
    case shade_Problem_duplicate_bed: return "that bed was already added";
    case shade_Problem_unknown_bed: return "there's no such bed";
    case shade_Problem_backward_reach: return "the reach ends before it begins";
    case shade_Problem_wrong_light_count: return "a render needs one light for each of its beds";
    case shade_Problem_bad_light: return "a light has to be sun or shade";
    case shade_Problem_bad_date: return "a date's number has to be from 0 to 365";
    case shade_Problem_bad_day_count: return "a date has to stand for 0 to 366 days";
    case shade_Problem_duplicate_date: return "that date was already added";
    case shade_Problem_unknown_date: return "there's no such date";
    case shade_Problem_date_is_shown: return "the shown date can't be removed";
  }
  return "the call was refused";
}

// ---- Structured bindings ----

// A design program from before there were dates may say `auto [bed, totals] = changed`. So a
// structured binding only takes the fields that are listed here, and the others are read by name.
template <class T>
inline constexpr std::nullptr_t bound_fields{};
template <>
inline constexpr auto bound_fields<Request> = std::tuple{&Request::id, &Request::minute, &Request::beds};
template <>
inline constexpr auto bound_fields<BedTotals> = std::tuple{&BedTotals::bed, &BedTotals::totals};
template <>
inline constexpr auto bound_fields<Update> = std::tuple{&Update::canceled, &Update::requests, &Update::totals};

template <std::size_t at, class T, auto field = std::get<at>(bound_fields<std::decay_t<T>>)>
constexpr auto &&get(T &&value) {
  return std::forward<T>(value).*field;
}

template <class T>
using BoundSize = std::tuple_size<decltype(bound_fields<T>)>;

template <std::size_t at, class T>
using BoundField = std::remove_reference<decltype(get<at>(std::declval<T &>()))>;

}  // namespace shade

template <>
struct std::tuple_size<shade::Request> : shade::BoundSize<shade::Request> {};
template <std::size_t at>
struct std::tuple_element<at, shade::Request> : shade::BoundField<at, shade::Request> {};
template <>
struct std::tuple_size<shade::BedTotals> : shade::BoundSize<shade::BedTotals> {};
template <std::size_t at>
struct std::tuple_element<at, shade::BedTotals> : shade::BoundField<at, shade::BedTotals> {};
template <>
struct std::tuple_size<shade::Update> : shade::BoundSize<shade::Update> {};
template <std::size_t at>
struct std::tuple_element<at, shade::Update> : shade::BoundField<at, shade::Update> {};
