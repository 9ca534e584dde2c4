// Fails each of a call's allocations in turn, and checks that the process aborts, or else that the
// call gives its whole answer. The linker has to wrap malloc, calloc and realloc.
#include <sys/wait.h>
#include <unistd.h>

#include <csignal>
#include <utility>

#include "expect.hpp"
#include "helpers.hpp"
#include "steps.hpp"

using namespace helpers;
using namespace steps;
using namespace std::chrono_literals;

namespace {

// How many allocations succeed before one fails. It's below 0 if none is going to.
int64_t allocations_left = -1;

bool is_out_of_memory() { return allocations_left >= 0 && allocations_left-- == 0; }

}  // namespace

extern "C" {
void *__real_malloc(size_t size);
void *__real_calloc(size_t count, size_t size);
void *__real_realloc(void *block, size_t size);

void *__wrap_malloc(size_t size) { return is_out_of_memory() ? nullptr : __real_malloc(size); }

void *__wrap_calloc(size_t count, size_t size) {
  return is_out_of_memory() ? nullptr : __real_calloc(count, size);
}

void *__wrap_realloc(void *block, size_t size) {
  return is_out_of_memory() ? nullptr : __real_realloc(block, size);
}
}

// The standard one is in a shared library, whose calls of malloc aren't wrapped.
void *operator new(size_t size) {
  if (void *block = __wrap_malloc(size)) return block;
  throw std::bad_alloc();
}

// If these are inlined, GCC takes them for a `free` of what `new` made.
[[gnu::noinline]] void operator delete(void *block) noexcept { std::free(block); }
[[gnu::noinline]] void operator delete(void *block, size_t) noexcept { std::free(block); }

namespace {

enum Outcome { had_enough_memory, aborted, answered, lost_its_answer };

// Makes the call in a copy of this process, where one allocation fails.
template <class Call>
Outcome outcome_with(int64_t allocations, Call call, const Answer &right) {
  pid_t child = fork();
  EXPECT(child >= 0);
  if (child == 0) {
    // An abort leaves no message and no core file.
    close(STDERR_FILENO);
    std::signal(SIGABRT, [](int) { _exit(aborted); });
    try {
      allocations_left = allocations;
      Answer answer = call();
      bool has_failed = std::exchange(allocations_left, -1) < 0;
      if (Numbers(answer) == Numbers(right)) _exit(has_failed ? answered : had_enough_memory);
    } catch (...) {
    }
    _exit(lost_its_answer);
  }

  int status;
  EXPECT(waitpid(child, &status, 0) == child && WIFEXITED(status));
  return static_cast<Outcome>(WEXITSTATUS(status));
}

template <class Call>
void expect_abort_or_answer(Call call, const Answer &right) {
  for (int64_t allocations = 0;; allocations++) {
    Outcome outcome = outcome_with(allocations, call, right);
    if (outcome == had_enough_memory) return;
    EXPECT(outcome == aborted || outcome == answered);
  }
}

// A Conference that runs out of memory at each step, and one that never does.
class Twins {
 public:
  Answer take(const Step &step) {
    Answer right = perform(plain_, step);
    expect_abort_or_answer([&] { return perform(tried_, step); }, right);
    return perform(tried_, step);
  }

 private:
  Conference plain_{500ms, 2000ms}, tried_{500ms, 2000ms};
};

void test_a_hundred_viewers(Kind ending) {
  Twins twins;
  twins.take({Kind::join, bob});
  twins.take({Kind::report_layers, bob, 0, 0, camera});
  for (ParticipantId viewer = 0; viewer < 100; viewer++) {
    twins.take({Kind::join, viewer});
    twins.take({Kind::report_tiles, viewer, 0, 0, {}, {{bob, 720, false}}});
    twins.take({Kind::report_bandwidth, viewer, 0, 2'000'000});
  }

  EXPECT(std::get<Instructions>(twins.take({Kind::tick})).size() == 4);
  const Step keyframe{Kind::report_keyframe, bob, 0, high.id};
  EXPECT(std::get<Instructions>(twins.take(keyframe)).size() == 100);
  EXPECT(std::get<Instructions>(twins.take({ending, bob})).size() == 100);
}

// Refusals and bad arguments are answers too, and their exceptions need memory.
void test_any_call(unsigned seed) {
  Twins twins;
  for (const Step &step : draw(seed, 250)) twins.take(step);
}

void test_making_a_conference(std::chrono::milliseconds interval, std::chrono::milliseconds hold) {
  auto make = [&]() -> Answer {
    try {
      return Conference(interval, hold).budget(0);
    } catch (const std::invalid_argument &) {
      return BadArgument{};
    }
  };
  expect_abort_or_answer(make, make());
}

}  // namespace

int main() {
  for (unsigned seed = 0; seed < 3; seed++) test_any_call(seed);
  for (auto interval : {-1ms, 500ms}) {
    for (auto hold : {-1ms, 2000ms}) test_making_a_conference(interval, hold);
  }
  for (Kind ending : {Kind::report_layers, Kind::leave}) test_a_hundred_viewers(ending);
}
