// A small conference server with simulated cameras, which shows how to carry out the library's
// instructions. Only the instructions decide what it forwards.
#pragma once

#include <deque>
#include <map>
#include <set>

#include "conference.hpp"

namespace simulation {

using namespace chooser;
using namespace std::chrono_literals;
using Time = std::chrono::steady_clock::time_point;

struct Frame {
  ParticipantId sender;
  LayerId layer;
  bool is_keyframe;
  // Counts the layer's frames. Any but a keyframe can only be decoded after the one before it.
  uint64_t number;
};

struct Delivery { ParticipantId viewer; Frame frame; };

// The least helpful camera that obeys: it makes a keyframe only when it's asked, and throws away
// the frames of a paused layer. It sends any layer that it's told to, and goes on doing so when
// that layer is no longer listed, as if its packets were very late.
class Camera {
 public:
  explicit Camera(ParticipantId id) : id_(id) {}

  void send(Time arrival, const Instruction &message) { inbox_.emplace_back(arrival, message); }

  // Obeys the messages that have arrived, and returns the next frame of each running layer.
  std::vector<Frame> capture(Time now) {
    for (; !inbox_.empty() && inbox_.front().first <= now; inbox_.pop_front()) {
      obey(inbox_.front().second);
    }

    frames_++;
    std::vector<Frame> frames;
    for (auto &[layer, encoder] : encoders_) {
      if (encoder.is_paused) continue;
      frames.push_back({id_, layer, encoder.owes_keyframe, frames_});
      encoder.owes_keyframe = false;
    }
    return frames;
  }

 private:
  struct Encoder { bool is_paused = false, owes_keyframe = false; };

  void obey(const Instruction &message) {
    if (auto *pause = std::get_if<Pause>(&message)) {
      encoders_[pause->layer].is_paused = true;
    } else if (auto *resume = std::get_if<Resume>(&message)) {
      encoders_[resume->layer].is_paused = false;
    } else {
      for (LayerId layer : std::get<KeyframeRequest>(message).layers) {
        encoders_[layer].owes_keyframe = true;
      }
    }
  }

  ParticipantId id_;
  uint64_t frames_ = 0;
  std::map<LayerId, Encoder> encoders_;
  std::deque<std::pair<Time, Instruction>> inbox_;
};

class Server {
 public:
  static constexpr auto frame_time = 40ms, delay_to_camera = 120ms, keyframe_interval = 500ms;

  Conference conference;
  Time now;
  // Every instruction so far, for the caller to look at.
  std::vector<std::pair<Time, Instruction>> log;

  Server(std::chrono::milliseconds hold = 0ms) : conference(keyframe_interval, hold) {}

  void join(ParticipantId id, const std::vector<Layer> &layers) {
    conference.join(id);
    cameras_.try_emplace(id, id);
    carry_out(conference.report_layers(id, layers));
  }

  void leave(ParticipantId id) {
    carry_out(conference.leave(id));
    cameras_.erase(id);
  }

  void carry_out(const Instructions &instructions) {
    for (const Instruction &instruction : instructions) {
      log.emplace_back(now, instruction);
      if (auto *to = std::get_if<Switch>(&instruction)) {
        routes_[to->sender][to->viewer] = to->layer;
      } else if (auto *stop = std::get_if<Stop>(&instruction)) {
        routes_[stop->sender].erase(stop->viewer);
      } else {
        auto sender = std::visit([](const auto &each) { return each.sender; }, instruction);
        cameras_.at(sender).send(now + delay_to_camera, instruction);
      }
    }
  }

  // Drops this layer's frames from now on, as a poor uplink would.
  void starve(ParticipantId sender, LayerId layer) { starved_.emplace(sender, layer); }

  // Runs for one frame's time, and returns the frames that were forwarded.
  std::vector<Delivery> step() {
    now += frame_time;
    carry_out(conference.tick(now));

    std::vector<Delivery> deliveries;
    for (auto &[id, camera] : cameras_) {
      for (const Frame &frame : camera.capture(now)) forward(frame, deliveries);
    }
    return deliveries;
  }

 private:
  void forward(const Frame &frame, std::vector<Delivery> &deliveries) {
    if (starved_.count({frame.sender, frame.layer})) return;

    // The report comes first, so that those who switch get the keyframe itself.
    try {
      if (frame.is_keyframe) carry_out(conference.report_keyframe(frame.sender, frame.layer));
    } catch (const Refused &) {
      // An ordinary race: its layer was withdrawn, or its sender left, while it was on its way.
      return;
    }
    for (auto [viewer, layer] : routes_[frame.sender]) {
      if (layer == frame.layer) deliveries.push_back({viewer, frame});
    }
  }

  std::map<ParticipantId, std::map<ParticipantId, LayerId>> routes_;  // By sender, then viewer.
  std::map<ParticipantId, Camera> cameras_;
  std::set<std::pair<ParticipantId, LayerId>> starved_;
};

}  // namespace simulation
