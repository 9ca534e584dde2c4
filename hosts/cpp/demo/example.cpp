#include <iostream>

#include "conference.hpp"

using namespace chooser;
using namespace std::chrono_literals;

// A real server would change what it forwards, or send a message to a camera.
void carry_out(const Instructions &instructions) {
  for (const Instruction &instruction : instructions) {
    if (auto *to = std::get_if<Switch>(&instruction)) {
      std::cout << "forward layer " << to->layer << " to viewer " << to->viewer << "\n";
    } else if (auto *stop = std::get_if<Stop>(&instruction)) {
      std::cout << "stop forwarding to viewer " << stop->viewer << "\n";
    } else if (auto *pause = std::get_if<Pause>(&instruction)) {
      std::cout << "pause layer " << pause->layer << "\n";
    } else if (auto *resume = std::get_if<Resume>(&instruction)) {
      std::cout << "resume layer " << resume->layer << "\n";
    } else if (auto *request = std::get_if<KeyframeRequest>(&instruction)) {
      for (LayerId layer : request->layers) std::cout << "ask for a keyframe on " << layer << "\n";
    }
  }
}

int main() {
  const ParticipantId ann = 1, bob = 2;
  Conference call(500ms);  // No sender is asked for keyframes more often than this.
  call.join(ann);
  call.join(bob);

  // A layer is {id, height, bits per second}, and a tile is {sender, height, is_pinned}.
  carry_out(call.report_layers(bob, {{10, 180, 150'000}, {20, 720, 1'500'000}}));
  carry_out(call.report_tiles(ann, {{bob, 720, false}}));
  carry_out(call.report_bandwidth(ann, 2'000'000));

  carry_out(call.tick(std::chrono::steady_clock::now()));
  carry_out(call.report_keyframe(bob, 20));
  carry_out(call.leave(bob));
}
