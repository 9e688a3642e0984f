// Measures the stack that conversions take, by painting a thread's stack and seeing how much of the
// paint is gone afterward.
#include "stack.h"
#include <pthread.h>
#include <stdio.h>
#include <stdlib.h>
#include <string.h>

// These are README.md's limits.
enum { most_when_shared = 192 * 1024, most_on_one_core = 80 * 1024 };
enum { paint = 0xa5 };

static uint8_t page[4 << 20], out[4 << 20];
static _Alignas(4096) uint8_t stack[1 << 20];

// Returns where the stack was before the calls.
static void *convert(void *is_on_one_core) {
  stack_convert_pages((stack_Bytes){page, sizeof page}, (stack_MutableBytes){out, sizeof out},
                      *(bool *)is_on_one_core);
  return __builtin_frame_address(0);
}

static long stack_taken(bool is_on_one_core) {
  memset(stack, paint, sizeof stack);
  pthread_attr_t options;
  pthread_t thread;
  void *top;
  if (pthread_attr_init(&options) || pthread_attr_setstack(&options, stack, sizeof stack) ||
      pthread_create(&thread, &options, convert, &is_on_one_core) || pthread_join(thread, &top))
    abort();

  uint8_t *deepest = stack;
  while (*deepest == paint) deepest++;
  return (uint8_t *)top - deepest;
}

int main(void) {
  long shared = stack_taken(false), alone = stack_taken(true);
  printf("%ld bytes of stack when shared, and %ld on one core\n", shared, alone);
  return shared > most_when_shared || alone > most_on_one_core;
}
