// Runs the tests in this folder, which check the library as a C++ caller sees it.
#include "helpers.hpp"

static const shade_Allocator fallible_allocator = {
    [](size_t size) { return has_memory ? std::malloc(size) : nullptr; },
    [](size_t size) { return has_memory ? std::calloc(size, 1) : nullptr; },
    [](void *block, size_t size) { return has_memory ? std::realloc(block, size) : nullptr; },
    std::free};

int main() {
  shade_use_allocator(&fallible_allocator);
  for (auto test : all_tests()) test();
  std::printf("The %zu C++ tests passed.\n", all_tests().size());
}
