// Counts what a hold saves in calls where everyone watches everyone else, and each estimate wobbles
// by up to 5% four times a second. README.md shows the table that this prints.
#include <random>

#include "demo/server.hpp"
#include "expect.hpp"
#include "helpers.hpp"

using namespace helpers;
using namespace simulation;

namespace {

constexpr auto warm_up = 10s;
constexpr auto length = 10min;

// What one person sees in a minute, and the mean bitrate that they're sent.
struct Experience { double switches = 0, stops = 0, bitrate = 0; };

Experience run(ParticipantId people, int64_t mean_estimate, std::chrono::milliseconds hold) {
  Server server(hold);
  std::vector<Tile> tiles;
  for (ParticipantId id = 0; id < people; id++) tiles.push_back({id, 360, false});
  for (ParticipantId id = 0; id < people; id++) {
    server.join(id, camera);
    server.carry_out(server.conference.report_tiles(id, tiles));
  }

  std::mt19937 random(1);
  Experience seen;
  const Time start = server.now + warm_up;
  for (Time next_report = server.now; server.now < start + length;) {
    if (server.now >= next_report) {
      next_report += 250ms;
      for (ParticipantId id = 0; id < people; id++) {
        int64_t estimate = mean_estimate * (9500 + random() % 1001) / 10'000;
        server.carry_out(server.conference.report_bandwidth(id, estimate));
      }
    }
    for (const Delivery &each : server.step()) {
      if (server.now > start) seen.bitrate += bitrate_of(each.frame.layer);
    }
  }

  for (const auto &[time, instruction] : server.log) {
    if (time <= start) continue;
    seen.switches += std::holds_alternative<Switch>(instruction);
    seen.stops += std::holds_alternative<Stop>(instruction);
  }

  double minutes = people * length.count(), frames = people * (length / Server::frame_time);
  return {seen.switches / minutes, seen.stops / minutes, seen.bitrate / frames};
}

void print(const char *call, const char *hold, const Experience &seen) {
  std::printf("| %s | %s | %.1f | %.1f | %.2f Mbit/s |\n", call, hold, seen.switches, seen.stops,
              seen.bitrate / 1e6);
}

void compare(const char *call, ParticipantId people, int64_t mean_estimate) {
  Experience plain = run(people, mean_estimate, 0ms), held = run(people, mean_estimate, 2000ms);
  print(call, "none", plain);
  print(call, "2,000", held);
  EXPECT(plain.switches > 40 && held.switches < 1 && held.stops < 1);
  EXPECT(held.bitrate > 0.9 * plain.bitrate);
}

}  // namespace

int main() {
  compare("6 people, 2.5 Mbit/s", 6, 2'500'000);
  compare("9 people, 1.05 Mbit/s", 9, 1'050'000);
}
