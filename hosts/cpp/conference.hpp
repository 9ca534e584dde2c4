// The library's C interface as a C++17 class, which frees whatever the library returns. chooser.h
// documents each call.
#pragma once

#include <algorithm>
#include <chrono>
#include <cstdint>
#include <optional>
#include <stdexcept>
#include <variant>
#include <vector>

// Otherwise the library's types are hidden, and GCC warns of each class that has one as a field.
#ifndef STET_HIDES_NOTHING
#define STET_HIDES_NOTHING
#endif
#include "chooser.h"

namespace chooser {

using ParticipantId = uint64_t;
using LayerId = uint32_t;
using Layer = chooser_Layer;  // {id, height in pixels, bits per second}
using Tile = chooser_Tile;    // {sender, height in pixels, is_pinned}

struct Switch { ParticipantId viewer, sender; LayerId layer; };
struct Stop { ParticipantId viewer, sender; };
struct Pause { ParticipantId sender; LayerId layer; };
struct Resume { ParticipantId sender; LayerId layer; };
struct KeyframeRequest { ParticipantId sender; std::vector<LayerId> layers; };

using Instruction = std::variant<Switch, Stop, Pause, Resume, KeyframeRequest>;
using Instructions = std::vector<Instruction>;

// Thrown by a call that the library refused, which has changed nothing.
class Refused : public std::runtime_error {
 public:
  explicit Refused(chooser_Problem why) : std::runtime_error(describe(why)), problem(why) {}

  chooser_Problem problem;

 private:
  static const char *describe(chooser_Problem why) {
    switch (why) {
      case chooser_Problem_unknown_participant: return "that participant isn't in the call";
      case chooser_Problem_already_joined: return "that participant is already in the call";
      case chooser_Problem_layers_out_of_order:
        return "layers must rise in bitrate from above 0, and never fall in height";
      case chooser_Problem_duplicate_layer: return "two layers have the same id";
      case chooser_Problem_unknown_layer: return "the sender has no such layer";
      case chooser_Problem_too_many_layers: return "a camera may list at most 64 layers";
    }
    throw std::logic_error("conference.hpp doesn't know this problem");
  }
};

// One call. Use it from one thread at a time, and carry out each method's instructions before
// calling the next.
class Conference {
 public:
  explicit Conference(std::chrono::milliseconds keyframe_interval,
                      std::chrono::milliseconds hold = std::chrono::milliseconds::zero()) {
    if (keyframe_interval.count() < 0) throw std::invalid_argument("the interval is negative");
    if (hold.count() < 0) throw std::invalid_argument("the hold is negative");
    chooser_Conference_with_hold(keyframe_interval.count(), hold.count(), &handle_);
  }
  ~Conference() { chooser_drop_Conference(&handle_); }
  Conference(const Conference &) = delete;
  Conference &operator=(const Conference &) = delete;

  void join(ParticipantId id) { check(chooser_Conference_join(&handle_, id)); }

  [[nodiscard]] Instructions leave(ParticipantId id) {
    return take(chooser_Conference_leave(&handle_, id));
  }

  [[nodiscard]] Instructions report_layers(ParticipantId sender, const std::vector<Layer> &layers) {
    return take(chooser_Conference_report_layers(&handle_, sender, {layers.data(), layers.size()}));
  }

  // An estimate can be below 0 once audio is taken off it, and then it buys no video.
  [[nodiscard]] Instructions report_bandwidth(ParticipantId viewer, int64_t bits_per_second) {
    auto estimate = static_cast<uint32_t>(std::clamp<int64_t>(bits_per_second, 0, UINT32_MAX));
    return take(chooser_Conference_report_bandwidth(&handle_, viewer, estimate));
  }

  [[nodiscard]] Instructions report_tiles(ParticipantId viewer, const std::vector<Tile> &tiles) {
    return take(chooser_Conference_report_tiles(&handle_, viewer, {tiles.data(), tiles.size()}));
  }

  // The limit is signed and wide, so that one that's out of range can't wrap round to another.
  [[nodiscard]] Instructions set_video_limit(ParticipantId viewer, int64_t limit) {
    if (limit < 0 || limit > UINT32_MAX) throw std::invalid_argument("the limit is out of range");
    return take(
        chooser_Conference_set_video_limit(&handle_, viewer, {true, static_cast<uint32_t>(limit)}));
  }

  [[nodiscard]] Instructions lift_video_limit(ParticipantId viewer) {
    return take(chooser_Conference_set_video_limit(&handle_, viewer, {false, 0}));
  }

  [[nodiscard]] Instructions report_speaking(ParticipantId sender, bool is_speaking) {
    return take(chooser_Conference_report_speaking(&handle_, sender, is_speaking));
  }

  [[nodiscard]] Instructions report_keyframe(ParticipantId sender, LayerId layer) {
    return take(chooser_Conference_report_keyframe(&handle_, sender, layer));
  }

  void report_picture_loss(ParticipantId viewer, ParticipantId sender) {
    check(chooser_Conference_report_picture_loss(&handle_, viewer, sender));
  }

  [[nodiscard]] Instructions tick(std::chrono::steady_clock::time_point now) {
    auto time = std::chrono::duration_cast<std::chrono::milliseconds>(now.time_since_epoch());
    return take(chooser_Conference_tick(&handle_, time.count()));
  }

  std::optional<uint32_t> budget(ParticipantId viewer) const {
    auto found = chooser_Conference_budget(&handle_, viewer);
    return found.is_some ? std::optional(found.value) : std::nullopt;
  }

  std::optional<Layer> target(ParticipantId viewer, ParticipantId sender) const {
    auto found = chooser_Conference_target(&handle_, viewer, sender);
    return found.is_some ? std::optional(found.value) : std::nullopt;
  }

  std::optional<LayerId> forwarded(ParticipantId viewer, ParticipantId sender) const {
    auto found = chooser_Conference_forwarded(&handle_, viewer, sender);
    return found.is_some ? std::optional(found.value) : std::nullopt;
  }

 private:
  static void check(chooser_NothingOrProblem result) {
    if (result.kind == chooser_NothingOrProblem_failed) throw Refused(result.failed);
  }

  static Instructions take(chooser_InstructionListOrProblem result) {
    if (result.kind == chooser_InstructionListOrProblem_failed) throw Refused(result.failed);
    return take(result.ok);
  }

  static Instructions take(chooser_InstructionList list) {
    struct Owner {
      chooser_InstructionList &list;
      ~Owner() { chooser_drop_InstructionList(&list); }
    } owner{list};

    Instructions instructions;
    instructions.reserve(list.size);
    for (size_t at = 0; at < list.size; at++) instructions.push_back(convert(list.data[at]));
    return instructions;
  }

  static Instruction convert(const chooser_Instruction &from) {
    switch (from.kind) {
      case chooser_Instruction_switch_to:
        return Switch{from.switch_to.viewer, from.switch_to.sender, from.switch_to.layer};
      case chooser_Instruction_stop: return Stop{from.stop.viewer, from.stop.sender};
      case chooser_Instruction_pause: return Pause{from.pause.sender, from.pause.layer};
      case chooser_Instruction_resume: return Resume{from.resume.sender, from.resume.layer};
      case chooser_Instruction_request_keyframe: {
        const auto &[sender, layers] = from.request_keyframe;
        return KeyframeRequest{sender, std::vector(layers.data, layers.data + layers.size)};
      }
    }
    throw std::logic_error("conference.hpp doesn't know this instruction");
  }

  chooser_Conference handle_;
};

}  // namespace chooser
