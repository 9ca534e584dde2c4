// Checks that each argument, instruction and refusal crosses between C++ and the library intact.
#include "conference.hpp"

#include "expect.hpp"
#include "helpers.hpp"
#include "steps.hpp"

using namespace chooser;
using namespace helpers;
using namespace std::chrono_literals;

namespace {

template <class Call>
std::optional<chooser_Problem> refusal(Call call) {
  try {
    call();
    return std::nullopt;
  } catch (const Refused &refused) {
    return refused.problem;
  }
}

template <class Call>
bool is_invalid(Call call) {
  try {
    call();
    return false;
  } catch (const std::invalid_argument &) {
    return true;
  }
}

void test_instructions() {
  // The wanted layer's id, the estimate and the tile's height need all 32 bits.
  constexpr Layer unwanted{10, 180, 150'000}, wanted{UINT32_MAX, 720, 1'500'000};
  Conference call(500ms);
  show_bob_to_ann(call, {unwanted, wanted}, UINT32_MAX, {bob, UINT32_MAX, true});
  EXPECT(call.report_speaking(bob, true).empty());
  EXPECT(call.target(ann, bob).value().bitrate == wanted.bitrate && !call.forwarded(ann, bob));

  Instructions ticked = call.tick(epoch);
  EXPECT(ticked.size() == 3);
  auto pause = std::get<Pause>(ticked[0]);
  auto resume = std::get<Resume>(ticked[1]);
  auto request = std::get<KeyframeRequest>(ticked[2]);
  EXPECT(pause.sender == bob && pause.layer == unwanted.id);
  EXPECT(resume.sender == bob && resume.layer == wanted.id);
  EXPECT(request.sender == bob && request.layers == std::vector{wanted.id});

  auto switched = std::get<Switch>(call.report_keyframe(bob, wanted.id).at(0));
  EXPECT(switched.viewer == ann && switched.sender == bob && switched.layer == wanted.id);
  EXPECT(call.forwarded(ann, bob) == wanted.id);

  call.report_picture_loss(ann, bob);
  EXPECT(call.tick(epoch + 499ms).empty() && call.tick(epoch + 500ms).size() == 1);

  auto stop = std::get<Stop>(call.leave(bob).at(0));
  EXPECT(stop.viewer == ann && stop.sender == bob && !call.target(ann, bob));
}

void test_empty_lists() {
  Conference call(0ms);
  EXPECT(call.tick(epoch).empty());
  call.join(ann);
  EXPECT(call.report_layers(ann, {}).empty() && call.report_tiles(ann, {}).empty());
}

void test_budget() {
  Conference call(500ms);
  call.join(ann);
  EXPECT(call.budget(ann) == 0u && !call.budget(stranger));
  EXPECT(call.report_bandwidth(ann, UINT32_MAX).empty() && call.budget(ann) == UINT32_MAX);
}

void test_hold() {
  Conference call(500ms, 2000ms);
  show_bob_to_ann(call, {low, high});
  for (int64_t estimate : {600'000, 2'000'000}) {
    EXPECT(call.report_bandwidth(ann, estimate).empty());
  }

  for (auto elapsed : {0ms, 1999ms, 2000ms}) {
    EXPECT(call.budget(ann) == 600'000u);
    (void)call.tick(epoch + elapsed);
  }
  EXPECT(call.budget(ann) == 2'000'000u);
}

void test_times_before_the_epoch() {
  Conference call(500ms, 2000ms);
  show_bob_to_ann(call);
  EXPECT(is_invalid([&] { return call.tick(epoch - 40ms); }));

  for (int64_t estimate : {600'000, 2'000'000}) {
    EXPECT(call.report_bandwidth(ann, estimate).empty());
  }
  Instructions ticked = call.tick(epoch);
  EXPECT(ticked.size() == 4);
  EXPECT(std::get<KeyframeRequest>(ticked[3]).layers == std::vector{medium.id});

  EXPECT(is_invalid([&] { return call.tick(epoch - 1ms); }));
  EXPECT(is_invalid([&] { return call.tick(epoch - 1us); }));
  EXPECT(call.budget(ann) == 600'000u);
  (void)call.tick(epoch + 2000ms);
  EXPECT(call.budget(ann) == 2'000'000u);
}

void test_video_limit() {
  Conference call(500ms);
  show_bob_to_ann(call, {low});
  EXPECT(call.report_keyframe(bob, low.id).size() == 1);
  for (int64_t limit : {int64_t{1}, int64_t{1} << 16, int64_t{UINT32_MAX}}) {
    EXPECT(call.set_video_limit(ann, limit).empty() && call.target(ann, bob));
  }

  auto stop = std::get<Stop>(call.set_video_limit(ann, 0).at(0));
  EXPECT(stop.viewer == ann && stop.sender == bob && !call.target(ann, bob));
  EXPECT(call.lift_video_limit(ann).empty() && call.target(ann, bob));
}

// The class doesn't use this call, but servers in plain C do.
void test_plain_c_needs_no_hold() {
  chooser_Conference call;
  chooser_Conference_new(500, &call);
  EXPECT(!chooser_Conference_budget(&call, ann).is_some);
  chooser_drop_Conference(&call);
}

// Returns the bitrate that Ann is given of Bob's layers, at this estimate of her bandwidth.
int64_t bitrate_at(int64_t estimate, const std::vector<Layer> &layers) {
  Conference call(500ms);
  show_bob_to_ann(call, layers, estimate);
  auto target = call.target(ann, bob);
  return target ? target->bitrate : 0;
}

void test_estimates_out_of_range() {
  constexpr int64_t congested_link = 30'000, audio = 64'000;
  EXPECT(bitrate_at(congested_link - audio, {low, high}) == 0);
  EXPECT(bitrate_at(4'295'000'000, {low, high}) == high.bitrate);
}

// The numbers around each power of two, of either sign, which is where a conversion wraps.
std::vector<int64_t> awkward_numbers() {
  std::vector<int64_t> numbers = {INT64_MIN, INT64_MAX};
  for (int bit = 0; bit < 63; bit++) {
    int64_t power = int64_t{1} << bit;
    for (int64_t near : {power - 1, power, power + 1}) numbers.insert(numbers.end(), {near, -near});
  }
  return numbers;
}

void test_any_estimate_buys_the_best_layer_that_fits() {
  std::vector<Layer> layers;
  for (uint32_t bits = 1; bits <= 32; bits++) {
    layers.push_back({bits, 720, UINT32_MAX >> (32 - bits)});
  }

  for (int64_t estimate : awkward_numbers()) {
    int64_t best = 0;
    for (const Layer &layer : layers) {
      if (layer.bitrate <= estimate) best = layer.bitrate;
    }
    EXPECT(bitrate_at(estimate, layers) == best);
  }
}

// These are all the other signed numbers that the class passes on as unsigned ones.
void test_any_number_is_rejected_just_when_it_would_wrap() {
  for (int64_t number : awkward_numbers()) {
    Conference call(500ms);
    call.join(ann);
    const auto time = epoch + std::chrono::steady_clock::duration(number);
    const std::chrono::milliseconds length(number);
    EXPECT(is_invalid([&] { return call.tick(time); }) == (number < 0));
    EXPECT(is_invalid([&] { return Conference(length, 0ms); }) == (number < 0));
    EXPECT(is_invalid([&] { return Conference(0ms, length); }) == (number < 0));
    EXPECT(is_invalid([&] { return call.set_video_limit(ann, number); }) ==
           (number != static_cast<uint32_t>(number)));
  }
}

// The other Conference is spared each call that throws, and the two never differ.
void test_a_call_that_throws_changes_nothing(unsigned seed) {
  using namespace steps;
  Conference call(500ms, 2000ms), spared(500ms, 2000ms);
  for (const Step &step : draw(seed, 1000)) {
    Answer answer = perform(call, step);
    if (std::holds_alternative<chooser_Problem>(answer)) continue;
    if (std::holds_alternative<BadArgument>(answer)) continue;
    EXPECT(Numbers(answer) == Numbers(perform(spared, step)));
  }
}

void test_refusals() {
  Conference call(500ms);
  call.join(ann);
  EXPECT(refusal([&] { call.join(ann); }) == chooser_Problem_already_joined);
  EXPECT(refusal([&] { return call.leave(stranger); }) == chooser_Problem_unknown_participant);
  EXPECT(refusal([&] { return call.set_video_limit(stranger, 1); }) ==
         chooser_Problem_unknown_participant);
  EXPECT(refusal([&] { return call.lift_video_limit(stranger); }) ==
         chooser_Problem_unknown_participant);
  EXPECT(refusal([&] { return call.report_keyframe(ann, 7); }) == chooser_Problem_unknown_layer);
  EXPECT(refusal([&] { return call.report_layers(ann, {high, low}); }) ==
         chooser_Problem_layers_out_of_order);
  EXPECT(refusal([&] { return call.report_layers(ann, {low, {low.id, 360, 500'000}}); }) ==
         chooser_Problem_duplicate_layer);

  std::vector<Layer> many;
  for (LayerId id = 1; id <= 100'000; id++) many.push_back({id, 180, 1000 * id});
  EXPECT(refusal([&] { return call.report_layers(ann, many); }) == chooser_Problem_too_many_layers);
}

}  // namespace

int main() {
  test_instructions();
  test_empty_lists();
  test_budget();
  test_hold();
  test_times_before_the_epoch();
  test_video_limit();
  test_plain_c_needs_no_hold();
  test_any_estimate_buys_the_best_layer_that_fits();
  test_estimates_out_of_range();
  test_any_number_is_rejected_just_when_it_would_wrap();
  test_refusals();
  for (unsigned seed = 0; seed < 50; seed++) test_a_call_that_throws_changes_nothing(seed);
}
