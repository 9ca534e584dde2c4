// Checks that a program and its shared library, which each link the library, can pass a Conference
// between them.
#include "expect.hpp"
#include "helpers.hpp"
#include "part.hpp"

using namespace helpers;
using namespace steps;
using namespace std::chrono_literals;

namespace {

Instructions tick_in_the_shared_library(Conference &call, std::chrono::milliseconds now) {
  return std::get<Instructions>(part::perform(call, {Kind::tick, 0, 0, now.count()}));
}

void test_a_trial_that_ends_in_the_shared_library(size_t people) {
  Conference call(500ms, 2000ms);
  show_bob_to_ann(call);
  std::vector<ParticipantId> everyone = {ann, bob};
  for (ParticipantId id = ann + 1; everyone.size() < people; id++) {
    call.join(id);
    everyone.push_back(id);
  }

  (void)call.tick(epoch);
  EXPECT(call.report_keyframe(bob, high.id).size() == 1);
  EXPECT(call.report_bandwidth(ann, 600'000).empty());
  (void)call.tick(epoch + 500ms);
  EXPECT(call.report_keyframe(bob, medium.id).size() == 1);
  EXPECT(call.report_bandwidth(ann, 2'000'000).empty());

  for (ParticipantId id : everyone) {
    auto budget = std::get<std::optional<uint32_t>>(part::perform(call, {Kind::budget, id}));
    EXPECT(budget == (id == ann ? 600'000u : 0u));
  }

  Instructions first = tick_in_the_shared_library(call, 1000ms);
  EXPECT(first.size() == 1 && std::get<Pause>(first[0]).layer == high.id);
  Instructions second = tick_in_the_shared_library(call, 3000ms);
  EXPECT(second.size() == 2 && std::get<Resume>(second[0]).layer == high.id);
  EXPECT(std::get<KeyframeRequest>(second[1]).layers == std::vector{high.id});
  EXPECT(call.forwarded(ann, bob) == medium.id);
}

// Whichever part makes the Conference, makes each call and destroys it, the answers are those of a
// Conference that never leaves the program.
void test_any_part_gets_the_same_answers(unsigned seed) {
  Conference alone(500ms, 2000ms);
  auto shared = seed & 1 ? part::make(500ms, 2000ms) : std::make_unique<Conference>(500ms, 2000ms);
  std::mt19937 random(seed);
  for (const Step &step : draw(seed, 1000)) {
    Answer answer = random() & 1 ? part::perform(*shared, step) : perform(*shared, step);
    EXPECT(Numbers(answer) == Numbers(perform(alone, step)));
  }
  if (seed & 2) part::destroy(shared);
}

}  // namespace

int main() {
  for (unsigned seed = 0; seed < 20; seed++) test_any_part_gets_the_same_answers(seed);
  for (size_t people : {8, 9, 100}) test_a_trial_that_ends_in_the_shared_library(people);
}
