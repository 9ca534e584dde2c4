// Each of a Conference's calls as data, so that a test can draw one and make it in several ways.
#pragma once

#include <random>

#include "conference.hpp"

namespace steps {

using namespace chooser;

// Up to eight keys are searched without hashing, so a call needs more of everything than that.
constexpr ParticipantId people = 16;
constexpr LayerId most_layers = 12;

enum class Kind {
  join, leave, report_layers, report_bandwidth, report_tiles, set_video_limit, lift_video_limit,
  report_speaking, report_keyframe, report_picture_loss, tick, budget, target, forwarded, count,
};

struct Step {
  Kind kind;
  ParticipantId id = 0, other = 0;
  int64_t number = 0;  // The estimate, limit, layer or time, or whether they're speaking.
  std::vector<Layer> layers = {};
  std::vector<Tile> tiles = {};
};

struct BadArgument {};

// What a call returned or threw.
using Answer = std::variant<Instructions, std::optional<uint32_t>, std::optional<Layer>,
                            chooser_Problem, BadArgument>;

// Draws a call's steps. Everyone joins first, and some of the later steps are refused or have a bad
// argument.
inline std::vector<Step> draw(unsigned seed, size_t count) {
  std::mt19937 random(seed);
  auto below = [&](uint32_t limit) -> uint32_t { return random() % limit; };
  int64_t now = 0;

  auto draw_one = [&](Kind kind, ParticipantId id) {
    Step step{kind, id, below(people)};
    if (kind == Kind::report_layers) {
      for (LayerId layer = 0, end = below(most_layers + 1); layer < end; layer++) {
        step.layers.push_back({layer, 90 * (layer + 1), 50'000 * (layer + 1)});
      }
      if (below(10) == 0) std::reverse(step.layers.begin(), step.layers.end());
    } else if (kind == Kind::report_tiles) {
      step.tiles.resize(below(2 * people));
      for (Tile &tile : step.tiles) tile = {below(people), below(900), below(9) == 0};
    } else if (kind == Kind::report_bandwidth) {
      step.number = below(4'000'000);
    } else if (kind == Kind::tick) {
      now += below(1000);
      step.number = below(10) == 0 ? -now : now;
    } else {
      step.number = int64_t{below(most_layers)} - 1;
    }
    return step;
  };

  std::vector<Step> steps;
  for (Kind kind : {Kind::join, Kind::report_layers, Kind::report_tiles, Kind::report_bandwidth}) {
    for (ParticipantId id = 0; id < people; id++) steps.push_back(draw_one(kind, id));
  }
  while (steps.size() < count) {
    auto kind = static_cast<Kind>(below(static_cast<uint32_t>(Kind::count)));
    steps.push_back(draw_one(kind, below(people)));
    if (kind == Kind::leave && below(8) > 0) steps.push_back({Kind::join, steps.back().id});
  }
  return steps;
}

// It's static, so that each part of a server makes its calls with its own code. It allocates
// nothing itself.
static inline Answer perform(Conference &call, const Step &step) {
  const auto &[kind, id, other, number, layers, tiles] = step;
  try {
    switch (kind) {
      case Kind::join: call.join(id); return {};
      case Kind::leave: return call.leave(id);
      case Kind::report_layers: return call.report_layers(id, layers);
      case Kind::report_bandwidth: return call.report_bandwidth(id, number);
      case Kind::report_tiles: return call.report_tiles(id, tiles);
      case Kind::set_video_limit: return call.set_video_limit(id, number);
      case Kind::lift_video_limit: return call.lift_video_limit(id);
      case Kind::report_speaking: return call.report_speaking(id, number % 2 == 0);
      case Kind::report_keyframe: return call.report_keyframe(id, number);
      case Kind::report_picture_loss: call.report_picture_loss(id, other); return {};
      case Kind::tick:
        return call.tick(std::chrono::steady_clock::time_point(std::chrono::milliseconds(number)));
      case Kind::budget: return call.budget(id);
      case Kind::target: return call.target(id, other);
      case Kind::forwarded: return call.forwarded(id, other);
      case Kind::count: break;
    }
  } catch (const Refused &refused) {
    return refused.problem;
  } catch (const std::invalid_argument &) {
    return BadArgument{};
  }
  throw std::logic_error("steps.hpp doesn't know this step");
}

// Writes out all that's in an answer as numbers, so that two can be compared.
class Numbers {
 public:
  explicit Numbers(const Answer &answer) { add(answer); }

  bool operator==(const Numbers &other) const { return numbers_ == other.numbers_; }

 private:
  template <class... Cases>
  void add(const std::variant<Cases...> &value) {
    add(value.index());
    std::visit([&](const auto &inner) { add(inner); }, value);
  }

  template <class Item>
  void add(const std::vector<Item> &items) {
    add(items.size());
    for (const Item &item : items) add(item);
  }

  template <class Value>
  void add(const std::optional<Value> &value) {
    if (value) add(*value);
  }

  template <class... Values>
  void add_all(const Values &...values) { (add(values), ...); }

  void add(uint64_t number) { numbers_.push_back(number); }
  void add(const Layer &layer) { add_all(layer.id, layer.height, layer.bitrate); }
  void add(const Switch &to) { add_all(to.viewer, to.sender, to.layer); }
  void add(const Stop &stop) { add_all(stop.viewer, stop.sender); }
  void add(const Pause &pause) { add_all(pause.sender, pause.layer); }
  void add(const Resume &resume) { add_all(resume.sender, resume.layer); }
  void add(const KeyframeRequest &request) { add_all(request.sender, request.layers); }
  void add(BadArgument) {}

  std::vector<uint64_t> numbers_;
};

}  // namespace steps
