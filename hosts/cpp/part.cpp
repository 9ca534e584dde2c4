// The second part of parts_test.cpp's server, which is built as a shared library.
#include "part.hpp"

using namespace chooser;

std::optional<uint32_t> part::budget(const Conference &call, ParticipantId viewer) {
  return call.budget(viewer);
}

Instructions part::tick(Conference &call, std::chrono::steady_clock::time_point now) {
  return call.tick(now);
}
