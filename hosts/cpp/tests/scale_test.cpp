// Times each call in a large conference, where everyone sends three layers and watches 49 tiles.
// Participant 0 is the presenter, and is in everyone's first tile.
#include <string>

#include "conference.hpp"
#include "expect.hpp"
#include "helpers.hpp"

using namespace chooser;
using namespace helpers;
using namespace std::chrono_literals;
using Clock = std::chrono::steady_clock;

namespace {

constexpr ParticipantId presenter = 0, tiles_each = 49;

// Prints the mean time of `count` calls, and returns how many instructions they gave.
template <class Call>
size_t measure(const char *name, uint64_t count, Call call) {
  size_t instructions = 0;
  auto start = Clock::now();
  for (uint64_t at = 0; at < count; at++) instructions += call(at).size();
  std::chrono::duration<double, std::micro> elapsed = Clock::now() - start;
  std::printf("%-26s %10.1f us\n", name, elapsed.count() / count);
  return instructions;
}

}  // namespace

int main(int argc, char **argv) {
  const uint64_t people = argc > 1 ? std::stoull(argv[1]) : 1000;
  EXPECT(people > tiles_each);

  Conference call(500ms, 2000ms);
  measure("join, with layers", people, [&](ParticipantId id) {
    call.join(id);
    return call.report_layers(id, camera);
  });

  measure("report_tiles", people, [&](ParticipantId id) {
    std::vector<Tile> tiles = {{id == presenter ? tiles_each : presenter, 720, true}};
    for (uint64_t at = 0; at < tiles_each - 1; at++) {
      tiles.push_back({1 + (id + at) % (people - 1), 360, false});
    }
    return call.report_tiles(id, tiles);
  });

  // Everyone can afford every tile, though not at its best.
  measure("report_bandwidth", people, [&](ParticipantId id) {
    return call.report_bandwidth(id, 9'000'000 + id % 10 * 1'000'000);
  });

  size_t requests = 0;
  for (const Instruction &instruction : call.tick(Clock::now())) {
    requests += std::holds_alternative<KeyframeRequest>(instruction);
  }
  EXPECT(requests == people);

  size_t switches = measure("report_keyframe", people * camera.size(), [&](uint64_t at) {
    return call.report_keyframe(at / camera.size(), camera[at % camera.size()].id);
  });
  EXPECT(switches == people * tiles_each);

  EXPECT(measure("tick", 20, [&](uint64_t) { return call.tick(Clock::now()); }) == 0);
  measure("report_speaking, presenter", 20, [&](uint64_t at) {
    return call.report_speaking(presenter, at % 2 == 0);
  });

  // Everyone has a setback that stops no tile, and all of their trials end at the same tick.
  for (ParticipantId id = 0; id < people; id++) {
    EXPECT(call.report_bandwidth(id, 20'000'000).empty());
    EXPECT(call.report_bandwidth(id, 9'000'000).empty());
    EXPECT(call.report_bandwidth(id, 10'000'000 + id % 8 * 1'000'000).empty());
  }
  const auto trials_end = Clock::now() + 2000ms;
  (void)call.tick(trials_end - 2000ms);
  EXPECT(call.budget(presenter) == 9'000'000u);
  measure("tick, every trial ends", 1, [&](uint64_t) { return call.tick(trials_end); });
  EXPECT(call.budget(presenter) == 10'000'000u);

  // The presenter lists the most layers allowed, all new, and never sends a keyframe.
  std::vector<Layer> longest;
  for (LayerId id = 1; id <= 64; id++) longest.push_back({100 + id, 180, 1000 * id});
  EXPECT(call.report_layers(presenter, longest).size() == people - 1);
  measure("report_speaking, 64 layers", 20, [&](uint64_t at) {
    return call.report_speaking(presenter, at % 2 == 0);
  });
  measure("tick, everyone stranded", 20, [&](uint64_t at) {
    return call.tick(trials_end + (at + 1) * 500ms);
  });
  EXPECT(measure("report_keyframe, fallback", 1, [&](uint64_t) {
    return call.report_keyframe(presenter, longest[0].id);
  }) == people - 1);

  // A limit stops one of each viewer's tiles, and leaving stops the rest.
  EXPECT(measure("set_video_limit", people, [&](ParticipantId id) {
    return call.set_video_limit(id, tiles_each - 1);
  }) == people);
  EXPECT(measure("leave", people, [&](ParticipantId id) { return call.leave(id); }) ==
         switches - people);
}
