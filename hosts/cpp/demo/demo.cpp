// Plays out a short call, and prints the instructions that each event leads to.
#include <cstdio>
#include <string>

#include "server.hpp"

using namespace simulation;

namespace {

enum : ParticipantId { ann, bob, cat };
const std::string names[] = {"Ann", "Bob", "Cat"};

// Each layer's id is its height, to make the output easy to read.
const std::vector<Layer> camera = {{180, 180, 150'000}, {360, 360, 500'000}, {720, 720, 1'500'000}};

std::string quality(LayerId layer) { return std::to_string(layer) + "p"; }

std::string describe(const Switch &to) {
  return "switch " + names[to.viewer] + " to " + names[to.sender] + "'s " + quality(to.layer);
}

std::string describe(const Stop &stop) {
  return "stop forwarding " + names[stop.sender] + " to " + names[stop.viewer];
}

std::string describe(const Pause &pause) {
  return "pause " + names[pause.sender] + "'s " + quality(pause.layer);
}

std::string describe(const Resume &resume) {
  return "resume " + names[resume.sender] + "'s " + quality(resume.layer);
}

std::string describe(const KeyframeRequest &request) {
  std::string text = "ask " + names[request.sender] + " for a keyframe:";
  for (LayerId layer : request.layers) text += " " + quality(layer);
  return text;
}

// Lets a second go by, and prints the instructions since the last event.
void show(Server &server, const char *event) {
  for (Time end = server.now + 1s; server.now < end;) server.step();

  std::puts(event);
  for (const auto &[time, instruction] : server.log) {
    std::string text = std::visit([](const auto &each) { return describe(each); }, instruction);
    std::printf("  %.2fs %s\n", std::chrono::duration<double>(time - Time()).count(), text.c_str());
  }
  server.log.clear();
}

}  // namespace

int main() {
  Server server;
  Conference &call = server.conference;

  server.join(ann, {});
  server.join(bob, camera);
  server.join(cat, camera);
  server.carry_out(call.report_bandwidth(ann, 1'000'000));
  server.carry_out(call.report_tiles(ann, {{bob, 720, false}, {cat, 720, false}}));
  server.carry_out(call.report_bandwidth(cat, 2'000'000));
  server.carry_out(call.report_tiles(cat, {{bob, 180, false}}));
  show(server, "Ann watches Bob and Cat with 1 Mbit/s, and Cat has Bob in a thumbnail.");

  server.carry_out(call.report_speaking(cat, true));
  server.carry_out(call.report_bandwidth(ann, 700'000));
  show(server, "Cat speaks, and Ann's bandwidth falls to 700 kbit/s.");

  server.carry_out(call.report_tiles(ann, {{bob, 720, true}, {cat, 720, false}}));
  server.carry_out(call.report_bandwidth(ann, 1'600'000));
  show(server, "Ann pins Bob, and her bandwidth rises to 1.6 Mbit/s.");

  server.leave(bob);
  show(server, "Bob leaves.");
}
