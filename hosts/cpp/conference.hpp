// The library's C interface as a C++17 class, which frees whatever the library returns. chooser.h
// documents each call.
#pragma once

#include <algorithm>
#include <chrono>
#include <cstdint>
#include <cstdio>
#include <cstdlib>
#include <new>
#include <optional>
#include <stdexcept>
#include <variant>
#include <vector>

// Otherwise the library's types are hidden, and GCC warns of each class that has one as a field.
#ifndef STET_HIDES_NOTHING
#define STET_HIDES_NOTHING
#endif
#include "chooser.h"

namespace chooser {

using ParticipantId = uint64_t;
using LayerId = uint32_t;
using Layer = chooser_Layer;  // {id, height in pixels, bits per second}
using Tile = chooser_Tile;    // {sender, height in pixels, is_pinned}

struct Switch { ParticipantId viewer, sender; LayerId layer; };
struct Stop { ParticipantId viewer, sender; };
struct Pause { ParticipantId sender; LayerId layer; };
struct Resume { ParticipantId sender; LayerId layer; };
struct KeyframeRequest { ParticipantId sender; std::vector<LayerId> layers; };

using Instruction = std::variant<Switch, Stop, Pause, Resume, KeyframeRequest>;
using Instructions = std::vector<Instruction>;

// Thrown by a call that the library refused, which has changed nothing.
class Refused : public std::runtime_error {
 public:
  explicit Refused(chooser_Problem why) : std::runtime_error(describe(why)), problem(why) {}

  chooser_Problem problem;

 private:
  static const char *describe(chooser_Problem why) {
    switch (why) {
      case chooser_Problem_unknown_participant: return "that participant isn't in the call";
      case chooser_Problem_already_joined: return "that participant is already in the call";
      case chooser_Problem_layers_out_of_order:
        return "layers must rise in bitrate from above 0, and never fall in height";
      case chooser_Problem_duplicate_layer: return "two layers have the same id";
      case chooser_Problem_unknown_layer: return "the sender has no such layer";
      case chooser_Problem_too_many_layers: return "a camera may list at most 64 layers";
    }
    throw std::logic_error("conference.hpp doesn't know this problem");
  }
};

// One call. Use it from one thread at a time, and carry out each method's instructions before
// calling the next. Any part of a server may call it, while the part that made it stays loaded. A
// method that throws has changed nothing, and one that runs out of memory aborts the process.
class Conference {
 public:
  explicit Conference(std::chrono::milliseconds keyframe_interval,
                      std::chrono::milliseconds hold = std::chrono::milliseconds::zero()) {
    if (keyframe_interval.count() < 0) reject("the interval is negative");
    if (hold.count() < 0) reject("the hold is negative");
    library_.with_hold(keyframe_interval.count(), hold.count(), &handle_);
  }
  ~Conference() { library_.drop_conference(&handle_); }
  Conference(const Conference &) = delete;
  Conference &operator=(const Conference &) = delete;

  void join(ParticipantId id) { check(library_.join(&handle_, id)); }

  [[nodiscard]] Instructions leave(ParticipantId id) {
    return take(library_.leave(&handle_, id));
  }

  [[nodiscard]] Instructions report_layers(ParticipantId sender, const std::vector<Layer> &layers) {
    return take(library_.report_layers(&handle_, sender, {layers.data(), layers.size()}));
  }

  // An estimate can be below 0 once audio is taken off it, and then it buys no video.
  [[nodiscard]] Instructions report_bandwidth(ParticipantId viewer, int64_t bits_per_second) {
    auto estimate = static_cast<uint32_t>(std::clamp<int64_t>(bits_per_second, 0, UINT32_MAX));
    return take(library_.report_bandwidth(&handle_, viewer, estimate));
  }

  [[nodiscard]] Instructions report_tiles(ParticipantId viewer, const std::vector<Tile> &tiles) {
    return take(library_.report_tiles(&handle_, viewer, {tiles.data(), tiles.size()}));
  }

  // The limit is signed and wide, so that one that's out of range can't wrap round to another.
  [[nodiscard]] Instructions set_video_limit(ParticipantId viewer, int64_t limit) {
    if (limit < 0 || limit > UINT32_MAX) reject("the limit is out of range");
    return take(library_.set_video_limit(&handle_, viewer, {true, static_cast<uint32_t>(limit)}));
  }

  [[nodiscard]] Instructions lift_video_limit(ParticipantId viewer) {
    return take(library_.set_video_limit(&handle_, viewer, {false, 0}));
  }

  [[nodiscard]] Instructions report_speaking(ParticipantId sender, bool is_speaking) {
    return take(library_.report_speaking(&handle_, sender, is_speaking));
  }

  [[nodiscard]] Instructions report_keyframe(ParticipantId sender, LayerId layer) {
    return take(library_.report_keyframe(&handle_, sender, layer));
  }

  void report_picture_loss(ParticipantId viewer, ParticipantId sender) {
    check(library_.report_picture_loss(&handle_, viewer, sender));
  }

  [[nodiscard]] Instructions tick(std::chrono::steady_clock::time_point now) {
    if (now.time_since_epoch().count() < 0) reject("the time is before the clock's epoch");
    auto time = std::chrono::duration_cast<std::chrono::milliseconds>(now.time_since_epoch());
    return take(library_.tick(&handle_, time.count()));
  }

  std::optional<uint32_t> budget(ParticipantId viewer) const {
    auto found = library_.budget(&handle_, viewer);
    return found.is_some ? std::optional(found.value) : std::nullopt;
  }

  std::optional<Layer> target(ParticipantId viewer, ParticipantId sender) const {
    auto found = library_.target(&handle_, viewer, sender);
    return found.is_some ? std::optional(found.value) : std::nullopt;
  }

  std::optional<LayerId> forwarded(ParticipantId viewer, ParticipantId sender) const {
    auto found = library_.forwarded(&handle_, viewer, sender);
    return found.is_some ? std::optional(found.value) : std::nullopt;
  }

 private:
  // Each part of a server that links libchooser.a has its own copy of the library, which hashes
  // with its own seed, and so can't read what another copy made. So every call goes through these
  // pointers, to the copy that made `handle_`. They're kept in each Conference, since a part may
  // use its own copy of a static table or of a virtual method.
  struct Library {
    decltype(&chooser_Conference_with_hold) with_hold = chooser_Conference_with_hold;
    decltype(&chooser_Conference_join) join = chooser_Conference_join;
    decltype(&chooser_Conference_leave) leave = chooser_Conference_leave;
    decltype(&chooser_Conference_report_layers) report_layers = chooser_Conference_report_layers;
    decltype(&chooser_Conference_report_bandwidth) report_bandwidth =
        chooser_Conference_report_bandwidth;
    decltype(&chooser_Conference_report_tiles) report_tiles = chooser_Conference_report_tiles;
    decltype(&chooser_Conference_set_video_limit) set_video_limit =
        chooser_Conference_set_video_limit;
    decltype(&chooser_Conference_report_speaking) report_speaking =
        chooser_Conference_report_speaking;
    decltype(&chooser_Conference_report_keyframe) report_keyframe =
        chooser_Conference_report_keyframe;
    decltype(&chooser_Conference_report_picture_loss) report_picture_loss =
        chooser_Conference_report_picture_loss;
    decltype(&chooser_Conference_tick) tick = chooser_Conference_tick;
    decltype(&chooser_Conference_budget) budget = chooser_Conference_budget;
    decltype(&chooser_Conference_target) target = chooser_Conference_target;
    decltype(&chooser_Conference_forwarded) forwarded = chooser_Conference_forwarded;
    decltype(&chooser_drop_Conference) drop_conference = chooser_drop_Conference;
    decltype(&chooser_drop_InstructionList) drop_instructions = chooser_drop_InstructionList;
  };

  // Aborts if `make` runs out of memory, as the library does. All that the class allocates is made
  // here, since an exception would lose the instructions of a call that has already taken effect.
  template <class Make>
  static auto make_or_abort(Make make) noexcept -> decltype(make()) {
    try {
      return make();
    } catch (const std::bad_alloc &) {
      std::fputs("conference.hpp ran out of memory\n", stderr);
      std::abort();
    }
  }

  [[noreturn]] static void reject(const char *why) {
    throw make_or_abort([&] { return std::invalid_argument(why); });
  }

  [[noreturn]] static void refuse(chooser_Problem why) {
    throw make_or_abort([&] { return Refused(why); });
  }

  static void check(chooser_NothingOrProblem result) {
    if (result.kind == chooser_NothingOrProblem_failed) refuse(result.failed);
  }

  Instructions take(chooser_InstructionListOrProblem result) {
    if (result.kind == chooser_InstructionListOrProblem_failed) refuse(result.failed);
    return take(result.ok);
  }

  Instructions take(chooser_InstructionList list) {
    Instructions instructions = make_or_abort([&] { return convert(list); });
    library_.drop_instructions(&list);
    return instructions;
  }

  static Instructions convert(const chooser_InstructionList &list) {
    Instructions instructions;
    instructions.reserve(list.size);
    for (size_t at = 0; at < list.size; at++) instructions.push_back(convert(list.data[at]));
    return instructions;
  }

  static Instruction convert(const chooser_Instruction &from) {
    switch (from.kind) {
      case chooser_Instruction_switch_to:
        return Switch{from.switch_to.viewer, from.switch_to.sender, from.switch_to.layer};
      case chooser_Instruction_stop: return Stop{from.stop.viewer, from.stop.sender};
      case chooser_Instruction_pause: return Pause{from.pause.sender, from.pause.layer};
      case chooser_Instruction_resume: return Resume{from.resume.sender, from.resume.layer};
      case chooser_Instruction_request_keyframe: {
        const auto &[sender, layers] = from.request_keyframe;
        return KeyframeRequest{sender, std::vector(layers.data, layers.data + layers.size)};
      }
    }
    throw std::logic_error("conference.hpp doesn't know this instruction");
  }

  const Library library_;
  chooser_Conference handle_;
};

}  // namespace chooser
