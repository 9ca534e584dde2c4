// The second part of parts_test.cpp's server, which is built as a shared library.
#include "part.hpp"

using namespace chooser;

std::unique_ptr<Conference> part::make(std::chrono::milliseconds keyframe_interval,
                                       std::chrono::milliseconds hold) {
  return std::make_unique<Conference>(keyframe_interval, hold);
}

steps::Answer part::perform(Conference &call, const steps::Step &step) {
  return steps::perform(call, step);
}

void part::destroy(std::unique_ptr<Conference> &call) { call.reset(); }
