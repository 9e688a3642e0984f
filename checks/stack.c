// Measures the stack that conversions take, by painting a thread's stack and seeing how much of the
// paint is gone afterward.
#include "stack.h"
#include <pthread.h>
#include <stdio.h>
#include <stdlib.h>
#include <string.h>

// None of these is above README.md's figure.
enum { most_when_shared = 192 * 1024, most_on_one_core = 80 * 1024 };
enum { most_to_place_shared = 192 * 1024, most_to_place_on_one_core = 160 * 1024 };
enum { paint = 0xa5 };

typedef struct { bool is_on_one_core, is_placing; } Calls;

static uint8_t page[4 << 20], out[4 << 20];
static _Alignas(4096) uint8_t stack[1 << 20];

// Returns where the stack was before the calls.
static void *convert(void *argument) {
  Calls *calls = argument;
  stack_convert_pages((stack_Bytes){page, sizeof page}, (stack_MutableBytes){out, sizeof out},
                      calls->is_on_one_core, calls->is_placing);
  return __builtin_frame_address(0);
}

static long stack_taken(Calls calls) {
  memset(stack, paint, sizeof stack);
  pthread_attr_t options;
  pthread_t thread;
  void *top;
  if (pthread_attr_init(&options) || pthread_attr_setstack(&options, stack, sizeof stack) ||
      pthread_create(&thread, &options, convert, &calls) || pthread_join(thread, &top))
    abort();

  uint8_t *deepest = stack;
  while (*deepest == paint) deepest++;
  return (uint8_t *)top - deepest;
}

static bool is_within(bool is_placing, long most_shared, long most_alone) {
  long shared = stack_taken((Calls){false, is_placing});
  long alone = stack_taken((Calls){true, is_placing});
  printf("%s takes %ld bytes of stack when shared, and %ld on one core\n",
         is_placing ? "placing" : "converting", shared, alone);
  return shared <= most_shared && alone <= most_alone;
}

int main(void) {
  return !is_within(false, most_when_shared, most_on_one_core) ||
         !is_within(true, most_to_place_shared, most_to_place_on_one_core);
}
