// What the C++ tests check their answers with.
#pragma once

#include <cstdio>
#include <cstdlib>

#include "shade.hpp"

// Unlike assert, this doesn't depend on NDEBUG.
#define CHECK(...)                                                                   \
  do {                                                                               \
    if (!(__VA_ARGS__)) {                                                            \
      std::fprintf(stderr, "%s:%d: failed: %s\n", __FILE__, __LINE__, #__VA_ARGS__); \
      std::abort();                                                                  \
    }                                                                                \
  } while (false)

inline bool same(shade::Totals a, shade::Totals b) {
  return a.sunny == b.sunny && a.shaded == b.shaded && a.unresolved == b.unresolved;
}
