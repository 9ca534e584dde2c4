// Checks that a program and its shared library, which each link the library, can pass a Conference
// between them.
#include "expect.hpp"
#include "part.hpp"

using namespace steps;
using namespace std::chrono_literals;

namespace {

constexpr ParticipantId ann = 1, bob = 2;
const std::vector<Layer> camera = {{1, 180, 150'000}, {2, 360, 500'000}, {3, 720, 1'500'000}};
constexpr std::chrono::steady_clock::time_point start;

Instructions tick_in_the_shared_library(Conference &call, std::chrono::milliseconds now) {
  return std::get<Instructions>(part::perform(call, {Kind::tick, 0, 0, now.count()}));
}

void test_a_trial_that_ends_in_the_shared_library(ParticipantId people) {
  Conference call(500ms, 2000ms);
  for (ParticipantId id = 1; id <= people; id++) call.join(id);
  EXPECT(call.report_layers(bob, camera).empty());
  EXPECT(call.report_tiles(ann, {{bob, 720, false}}).empty());
  EXPECT(call.report_bandwidth(ann, 2'000'000).empty());
  (void)call.tick(start);
  EXPECT(call.report_keyframe(bob, 3).size() == 1);
  EXPECT(call.report_bandwidth(ann, 600'000).empty());
  (void)call.tick(start + 500ms);
  EXPECT(call.report_keyframe(bob, 2).size() == 1);
  EXPECT(call.report_bandwidth(ann, 2'000'000).empty());

  for (ParticipantId id = 1; id <= people; id++) {
    auto budget = std::get<std::optional<uint32_t>>(part::perform(call, {Kind::budget, id}));
    EXPECT(budget == (id == ann ? 600'000u : 0u));
  }

  Instructions first = tick_in_the_shared_library(call, 1000ms);
  EXPECT(first.size() == 1 && std::get<Pause>(first[0]).layer == 3);
  Instructions second = tick_in_the_shared_library(call, 3000ms);
  EXPECT(second.size() == 2 && std::get<Resume>(second[0]).layer == 3);
  EXPECT(std::get<KeyframeRequest>(second[1]).layers == std::vector<LayerId>{3});
  EXPECT(call.forwarded(ann, bob) == 2u);
}

// Whichever part makes the Conference, makes each call and destroys it, the answers are those of a
// Conference that never leaves the program.
void test_any_part_gets_the_same_answers(unsigned seed) {
  Conference alone(500ms, 2000ms);
  auto shared = seed & 1 ? part::make(500ms, 2000ms) : std::make_unique<Conference>(500ms, 2000ms);
  std::mt19937 random(seed);
  for (const Step &step : draw(seed, 1000)) {
    Answer answer = random() & 1 ? part::perform(*shared, step) : perform(*shared, step);
    EXPECT(Numbers(answer) == Numbers(perform(alone, step)));
  }
  if (seed & 2) part::destroy(shared);
}

}  // namespace

int main() {
  for (unsigned seed = 0; seed < 20; seed++) test_any_part_gets_the_same_answers(seed);
  for (ParticipantId people : {8, 9, 100}) test_a_trial_that_ends_in_the_shared_library(people);
}
