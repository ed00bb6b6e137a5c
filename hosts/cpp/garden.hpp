// Stands in for a design program's geometry. Trees are balls and beds are points, in London.
// Distances are in meters, with x to the east and y to the north.
#pragma once

#include <cmath>
#include <vector>

#include "shade.hpp"

namespace garden {

constexpr double pi = 3.14159265358979323846;
constexpr double degree = pi / 180, latitude = 51.5 * degree;

struct Tree { double x, y, height, radius; };
struct Bed { const char *name; double x, y; bool is_visible; };
struct Direction { double east, north, up; };

// One day that stands for `days` of the season.
struct Date {
  Date(const char *name, double declination, std::int64_t days)
      : name(name), declination(declination), days(days),
        day_length(std::lround(std::acos(-std::tan(latitude) * std::tan(declination)) / pi * 1440)) {}

  // Returns where the sun is in the middle of that minute after sunrise.
  Direction sun_at(std::int64_t minute) const {
    double hour_angle = (minute + 0.5 - day_length / 2.0) * 2 * pi / 1440;
    double along = std::cos(declination) * std::cos(hour_angle);
    return {-std::cos(declination) * std::sin(hour_angle),
            std::cos(latitude) * std::sin(declination) - std::sin(latitude) * along,
            std::sin(latitude) * std::sin(declination) + std::cos(latitude) * along};
  }

  const char *name;
  double declination;
  std::int64_t days, day_length;
};

// A bed's id is its position in `beds`, and a date's is its position in `dates`.
struct Garden {
  std::vector<Bed> beds;
  std::vector<Tree> trees;
  std::vector<Date> dates = {{"June", 23.44 * degree, 30}};

  shade::Light light(shade::DateId date, shade::BedId id, std::int64_t minute) const {
    Direction sun = dates[date].sun_at(minute);
    for (const Tree &tree : trees) {
      double x = tree.x - beds[id].x, y = tree.y - beds[id].y, z = tree.height;
      double along = x * sun.east + y * sun.north + z * sun.up;
      double miss_squared = x * x + y * y + z * z - along * along;
      if (along > 0 && miss_squared < tree.radius * tree.radius) return shade::Light::shade;
    }
    return shade::Light::sun;
  }

  // Returns the times when the sun is in the tree's compass direction from a bed. That ignores
  // heights, so it's wider than the shadow. A reach may be too wide, but never too narrow.
  std::vector<shade::Reach> reach_of(const Tree &tree, const Date &date) const {
    std::vector<shade::Reach> reaches;
    for (shade::BedId id = 0; id < shade::BedId(beds.size()); id++) {
      double x = tree.x - beds[id].x, y = tree.y - beds[id].y, distance = std::hypot(x, y);
      if (distance <= tree.radius) {
        reaches.push_back({id, 0, date.day_length - 1});
        continue;
      }

      // A tree to the north can shade a bed both at dawn and at dusk.
      double half_width = std::asin(tree.radius / distance);
      for (double turn : {-2 * pi, 0.0, 2 * pi}) {
        double center = bearing(x, y) + turn;
        std::int64_t first = minute_at(date, center - half_width), end = minute_at(date, center + half_width);
        if (first < end) reaches.push_back({id, first, end - 1});
      }
    }
    return reaches;
  }

 private:
  // Measured from the south toward the west, so that the sun's bearing rises all day.
  static double bearing(double east, double north) { return std::atan2(-east, -north); }

  // Returns the first minute at which the sun has reached a bearing, or else the day's length.
  static std::int64_t minute_at(const Date &date, double target) {
    std::int64_t low = 0, high = date.day_length;
    while (low < high) {
      std::int64_t middle = (low + high) / 2;
      Direction sun = date.sun_at(middle);
      if (bearing(sun.east, sun.north) < target) low = middle + 1;
      else high = middle;
    }
    return low;
  }
};

inline Garden sample_garden() {
  return {{{"roses", -4, 3, true}, {"herbs", 0, 3, true}, {"tomatoes", 5, 3, true}, {"ferns", 12, 0, false}},
          {{-4, 0, 5, 2.5}, {13, -2, 6, 4}}};
}

// The same garden from March to October. June is still date 0, which is the one that's shown.
inline Garden sample_season() {
  Garden garden = sample_garden();
  garden.dates.insert(garden.dates.end(), {{"March", -2.4 * degree, 31},
                                           {"April", 9.4 * degree, 30},
                                           {"May", 18.8 * degree, 31},
                                           {"July", 21.2 * degree, 31},
                                           {"August", 13.5 * degree, 31},
                                           {"September", 2.2 * degree, 30},
                                           {"October", -9.6 * degree, 31}});
  return garden;
}

}  // namespace garden
