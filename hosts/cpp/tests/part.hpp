// What parts_test.cpp has a shared library do.
#pragma once

#include <memory>

#include "steps.hpp"

#pragma GCC visibility push(default)
namespace part {

std::unique_ptr<chooser::Conference> make(std::chrono::milliseconds keyframe_interval,
                                          std::chrono::milliseconds hold);
steps::Answer perform(chooser::Conference &call, const steps::Step &step);
void destroy(std::unique_ptr<chooser::Conference> &call);

}  // namespace part
#pragma GCC visibility pop
