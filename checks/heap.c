// Counts what convert_rows and advance take from the heap while they run on real threads. A library
// for C is the only build whose allocator can be replaced.
#include "heap.h"
#include <dirent.h>
#include <stdatomic.h>
#include <stdio.h>
#include <stdlib.h>

enum { passed, failed, no_threads };

static atomic_long blocks;

static void *allocate(size_t size) { return blocks++, malloc(size); }
static void *allocate_zeros(size_t size) { return blocks++, calloc(1, size); }
static void *resize(void *block, size_t size) { return blocks++, realloc(block, size); }

static const heap_Allocator counter = {allocate, allocate_zeros, resize, free};
static uint8_t page[1 << 20], out[1 << 20];

// With only one helper, the runtime has nothing more to start once that's running.
static heap_Helpers helpers = {.most = 1};

static long blocks_taken(bool is_idle) {
  blocks = 0;
  heap_take_rows_and_bands((heap_Bytes){page, sizeof page}, (heap_MutableBytes){out, sizeof out},
                           is_idle);
  return blocks;
}

static bool has_helper(void) {
  DIR *tasks = opendir("/proc/self/task");
  if (!tasks) return false;
  int count = 0;
  for (struct dirent *task; (task = readdir(tasks));) count += task->d_name[0] != '.';
  closedir(tasks);
  return count > 1;
}

int main(void) {
  heap_use_allocator(&counter);
  heap_use_helpers(&helpers);
  for (int tries = 0; tries < 100 && !has_helper(); tries++) blocks_taken(false);
  if (!has_helper()) return no_threads;

  // Setting up the bands allocates, which shows that the counter works.
  long idle = blocks_taken(true), busy = blocks_taken(false);
  heap_end_helpers(&helpers);
  printf("%ld blocks to set up, and %ld more to convert\n", idle, busy - idle);
  return idle > 0 && busy == idle ? passed : failed;
}
