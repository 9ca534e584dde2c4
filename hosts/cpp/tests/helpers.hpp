// The people, the camera and the small call that the test programs start from.
#pragma once

#include "conference.hpp"
#include "expect.hpp"

namespace helpers {

using namespace chooser;

// Bob's id needs all 64 bits.
constexpr ParticipantId ann = 1, bob = UINT64_MAX, stranger = 3;

constexpr Layer low{1, 180, 150'000}, medium{2, 360, 500'000}, high{3, 720, 1'500'000};
const std::vector<Layer> camera = {low, medium, high};

constexpr std::chrono::steady_clock::time_point epoch;

// Returns the bitrate of one of `camera`'s layers.
inline uint32_t bitrate_of(LayerId id) { return camera.at(id - low.id).bitrate; }

// Ann and Bob join, and she shows him in one tile.
inline void show_bob_to_ann(Conference &call, const std::vector<Layer> &layers = camera,
                            int64_t estimate = 2'000'000, Tile tile = {bob, 720, false}) {
  call.join(ann);
  call.join(bob);
  EXPECT(call.report_layers(bob, layers).empty());
  EXPECT(call.report_tiles(ann, {tile}).empty());
  EXPECT(call.report_bandwidth(ann, estimate).empty());
}

}  // namespace helpers
