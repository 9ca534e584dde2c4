// Runs long, turbulent calls through the simulated server, and checks what the viewers and cameras
// would notice.
#include "demo/server.hpp"

#include <random>

#include "expect.hpp"
#include "helpers.hpp"

using namespace helpers;
using namespace simulation;

namespace {

constexpr ParticipantId people = 8;

class RandomCall {
 public:
  RandomCall(unsigned seed, std::chrono::milliseconds hold, bool has_limits)
      : hold_(hold), has_limits_(has_limits), server_(hold), random_(seed) {
    for (ParticipantId id = 0; id < people; id++) server_.join(id, layers_[id] = camera);
  }

  void run() {
    for (int round = 0; round < 65; round++) {
      for (int frame = 0; frame < 50; frame++) {
        for (auto events = below(4); events > 0; events--) disturb();
        step();
      }
      expect_to_settle();
    }
    EXPECT(switches_ > 1000);
  }

 private:
  uint32_t below(uint32_t limit) { return random_() % limit; }

  // The camera may be off, or lack some layers, and an id may now stand for another layer.
  std::vector<Layer> draw_layers() {
    if (below(5) == 0) return {};
    std::vector<Layer> layers;
    uint32_t shift = below(3);
    for (const Layer &layer : camera) {
      if (below(5) > 0) layers.push_back({layer.id - 1 + shift, layer.height, layer.bitrate});
    }
    return layers;
  }

  void disturb() {
    Conference &call = server_.conference;
    ParticipantId id = below(people);
    uint32_t kind = below(has_limits_ ? 25 : 22);
    if (kind < 8) {
      estimates_[id] = below(4'000'000);
      server_.carry_out(call.report_bandwidth(id, estimates_[id]));
    } else if (kind < 13) {
      std::vector<Tile> tiles(below(people));
      for (Tile &tile : tiles) tile = {below(people), below(900), below(5) == 0};
      server_.carry_out(call.report_tiles(id, tiles));
    } else if (kind < 17) {
      server_.carry_out(call.report_speaking(id, below(2) == 0));
    } else if (kind < 19) {
      call.report_picture_loss(id, below(people));
    } else if (kind < 20) {
      server_.leave(id);
      server_.join(id, layers_[id] = draw_layers());
      estimates_[id] = 0;
      limits_.erase(id);
      check_log();
      last_request_.erase(id);
    } else if (kind < 22) {
      server_.carry_out(call.report_layers(id, layers_[id] = draw_layers()));
    } else if (kind < 24) {
      limits_[id] = below(4);
      server_.carry_out(call.set_video_limit(id, limits_[id]));
    } else {
      limits_.erase(id);
      server_.carry_out(call.lift_video_limit(id));
    }
  }

  bool is_listed(const Frame &frame) const {
    const std::vector<Layer> &layers = layers_[frame.sender];
    return std::any_of(layers.begin(), layers.end(),
                       [&](const Layer &layer) { return layer.id == frame.layer; });
  }

  std::vector<Delivery> step() {
    std::vector<Delivery> deliveries = server_.step();
    check_log();
    std::map<ParticipantId, std::set<ParticipantId>> senders_to;
    for (const auto &[viewer, frame] : deliveries) {
      auto &last = last_frame_[{viewer, frame.sender}];
      bool follows = last && last->layer == frame.layer && last->number + 1 == frame.number;
      EXPECT(frame.is_keyframe || follows);
      EXPECT(is_listed(frame));
      last = frame;
      senders_to[viewer].insert(frame.sender);
    }
    for (auto [viewer, limit] : limits_) EXPECT(senders_to[viewer].size() <= limit);

    for (ParticipantId viewer = 0; viewer < people; viewer++) {
      uint64_t total = 0;
      for (ParticipantId sender = 0; sender < people; sender++) {
        if (auto target = server_.conference.target(viewer, sender)) total += target->bitrate;
      }
      uint32_t budget = server_.conference.budget(viewer).value();
      EXPECT(total <= budget && budget <= estimates_[viewer]);
    }
    return deliveries;
  }

  void check_log() {
    for (const auto &[time, instruction] : server_.log) {
      switches_ += std::holds_alternative<Switch>(instruction);
      if (auto *request = std::get_if<KeyframeRequest>(&instruction)) {
        auto [last, is_first] = last_request_.try_emplace(request->sender, time);
        EXPECT(is_first || time - last->second >= Server::keyframe_interval);
        last->second = time;
      }
    }
    server_.log.clear();
  }

  // After two of the longest trials and a second more, all quiet, each viewer's budget is their
  // estimate, they get exactly their targets, and the instructions cease.
  void expect_to_settle() {
    for (Time end = server_.now + 8 * hold_ + 1s; server_.now < end;) step();

    size_t targets = 0;
    for (ParticipantId viewer = 0; viewer < people; viewer++) {
      EXPECT(server_.conference.budget(viewer) == estimates_[viewer]);
      for (ParticipantId sender = 0; sender < people; sender++) {
        targets += server_.conference.target(viewer, sender).has_value();
      }
    }

    std::vector<Delivery> deliveries = step();
    EXPECT(deliveries.size() == targets && server_.conference.tick(server_.now).empty());
    for (const auto &[viewer, frame] : deliveries) {
      EXPECT(server_.conference.target(viewer, frame.sender).value().id == frame.layer);
    }
  }

  std::chrono::milliseconds hold_;
  bool has_limits_;
  Server server_;
  std::mt19937 random_;
  std::vector<Layer> layers_[people];
  uint32_t estimates_[people] = {};
  std::map<ParticipantId, uint32_t> limits_;
  std::map<std::pair<ParticipantId, ParticipantId>, std::optional<Frame>> last_frame_;
  std::map<ParticipantId, Time> last_request_;
  int switches_ = 0;
};

// Two requests and an answer take no longer than this, wherever the interval stands.
constexpr auto longest_stranding =
    2 * (Server::keyframe_interval + Server::frame_time) + Server::delay_to_camera;

void show_bob_to_ann(Server &server, const std::vector<Layer> &layers = camera) {
  server.join(ann, {});
  server.join(bob, layers);
  server.carry_out(server.conference.report_tiles(ann, {{bob, 720, false}}));
}

// Runs for a minute at these estimates, and expects Ann to be sent every frame of a layer that
// costs at most `most` once she can no longer be stranded.
template <class Estimate>
void expect_video_within(Server &server, uint32_t most, Estimate estimate) {
  for (Time start = server.now; server.now < start + 60s;) {
    server.carry_out(server.conference.report_bandwidth(ann, estimate(server.now - start)));
    std::vector<Delivery> deliveries = server.step();
    if (server.now < start + longest_stranding) continue;

    // On a move up, the old layer's last frame comes in the same step as the new one's keyframe.
    EXPECT(deliveries.size() == 1 || (deliveries.size() == 2 && deliveries[1].frame.is_keyframe));
    for (const Delivery &each : deliveries) EXPECT(bitrate_of(each.frame.layer) <= most);
  }
}

void test_a_layer_that_is_never_sent() {
  Server server;
  show_bob_to_ann(server);
  server.starve(bob, high.id);
  expect_video_within(server, low.bitrate, [](auto) { return 2'000'000; });
}

// The estimate crosses a layer's bitrate twice in the time from one request to the next.
void test_a_wobbling_estimate(std::chrono::milliseconds phase, bool has_video,
                              std::chrono::milliseconds hold) {
  Server server(hold);
  show_bob_to_ann(server);
  if (has_video) expect_video_within(server, high.bitrate, [](auto) { return 2'000'000; });
  expect_video_within(server, medium.bitrate, [&](auto elapsed) {
    return (elapsed + phase) / 260ms % 2 == 0 ? 490'000 : 510'000;
  });
}

// Bob lists his layers, and within a second Ann gets a keyframe of the best, and what follows it.
void expect_video_when_the_camera_comes_on(Server &server) {
  server.carry_out(server.conference.report_layers(bob, camera));
  std::optional<Frame> last;
  for (Time end = server.now + 1s; server.now < end;) {
    for (const auto &[viewer, frame] : server.step()) {
      EXPECT(viewer == ann && frame.layer == high.id);
      EXPECT(last ? frame.number == last->number + 1 : frame.is_keyframe);
      last = frame;
    }
  }
  EXPECT(last && server.step().size() == 1);
}

void test_a_camera_that_goes_off_with_a_request_on_its_way() {
  Server server;
  show_bob_to_ann(server);
  server.carry_out(server.conference.report_bandwidth(ann, 2'000'000));
  EXPECT(server.step().empty());
  EXPECT(std::holds_alternative<KeyframeRequest>(server.log.back().second));

  server.carry_out(server.conference.report_layers(bob, {}));
  for (Time end = server.now + 1s; server.now < end;) EXPECT(server.step().empty());
  expect_video_when_the_camera_comes_on(server);
}

void test_a_camera_that_was_off_at_first() {
  Server server;
  show_bob_to_ann(server, {});
  server.carry_out(server.conference.report_bandwidth(ann, 2'000'000));
  EXPECT(server.step().empty());
  expect_video_when_the_camera_comes_on(server);
}

}  // namespace

int main() {
  test_a_camera_that_goes_off_with_a_request_on_its_way();
  test_a_camera_that_was_off_at_first();
  test_a_layer_that_is_never_sent();
  for (auto hold : {0ms, 200ms, 2000ms}) {
    for (auto phase = 0ms; phase < 520ms; phase += Server::frame_time) {
      for (bool has_video : {false, true}) test_a_wobbling_estimate(phase, has_video, hold);
    }
    for (unsigned seed = 0; seed < 20; seed++) RandomCall(seed, hold, false).run();
    for (unsigned seed = 0; seed < 5; seed++) RandomCall(seed, hold, true).run();
  }
}
