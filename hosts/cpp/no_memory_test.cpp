// Makes C++ run out of memory inside shade.hpp, in a program that catches std::bad_alloc.
#include <exception>
#include <new>

#include "check.hpp"
#include "shade.hpp"

static bool is_short_of_memory = false;

// If these are inlined, GCC takes them for a mismatched pair.
[[gnu::noinline]] void *operator new(std::size_t size) {
  if (is_short_of_memory) throw std::bad_alloc();
  void *block = std::malloc(size);
  CHECK(block != nullptr);
  return block;
}
[[gnu::noinline]] void operator delete(void *block) noexcept { std::free(block); }
[[gnu::noinline]] void operator delete(void *block, std::size_t) noexcept { std::free(block); }

int main() {
  // README.md says that running out of memory ends the process.
  std::set_terminate([] { std::_Exit(0); });

  shade::Director director({121, 60, 3});
  director.add_bed(1, true);
  try {
    is_short_of_memory = true;
    director.update();
  } catch (const std::bad_alloc &) {
  }
  is_short_of_memory = false;
  CHECK(director.update().requests.size() == 3);
}
