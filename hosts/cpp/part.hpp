// The calls that parts_test.cpp has a shared library make.
#pragma once

#include "conference.hpp"

#pragma GCC visibility push(default)
namespace part {

std::optional<uint32_t> budget(const chooser::Conference &call, chooser::ParticipantId viewer);
chooser::Instructions tick(chooser::Conference &call, std::chrono::steady_clock::time_point now);

}  // namespace part
#pragma GCC visibility pop
