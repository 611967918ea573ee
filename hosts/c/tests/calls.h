// The library's calls as the tests make them. Each aborts the test if it's refused, unless its name
// begins with try. Include this first, so that no build can turn the tests' asserts off.
#undef NDEBUG
#include "doorways.h"
#include <assert.h>
#include <stdio.h>
#include <stdlib.h>

enum { CELL = doorways_cell_size };

// The same numbers come in every run that starts with the same `dice`.
static uint64_t dice;

static inline int between(int low, int high) {
  dice = dice * 6364136223846793005u + 1442695040888963407u;
  return low + (int)((dice >> 33) % (uint64_t)(high - low + 1));
}

static inline doorways_Point middle_of(int column, int row) {
  return (doorways_Point){column * CELL + CELL / 2, row * CELL + CELL / 2};
}

static inline doorways_Area one_cell(int column, int row) {
  return (doorways_Area){.column = column, .row = row, .width = 1, .height = 1};
}

// Returns a floor with no walls, for the caller to free.
static inline uint8_t *open_cells(int width, int height) {
  uint8_t *cells = calloc(width, height);
  assert(cells);
  return cells;
}

static inline doorways_Crowd new_crowd(int width, int height, const void *cells, doorways_Settings settings) {
  doorways_Bytes bytes = {cells, (size_t)width * height};
  doorways_CrowdOrProblem made = doorways_Crowd_new(width, height, bytes, &settings);
  assert(made.kind == doorways_CrowdOrProblem_ok);
  return made.ok;
}

// Returns the walker's id, or -1 if it's refused.
static inline int try_add(doorways_Crowd *crowd, doorways_Point center, int radius, int speed) {
  doorways_IntOrProblem added = doorways_Crowd_add(crowd, &center, radius, speed);
  return added.kind == doorways_IntOrProblem_ok ? (int)added.ok : -1;
}

static inline int add(doorways_Crowd *crowd, doorways_Point center, int radius, int speed) {
  int walker = try_add(crowd, center, radius, speed);
  assert(walker >= 0);
  return walker;
}

static inline void expect_ok(doorways_NothingOrProblem result) {
  assert(result.kind == doorways_NothingOrProblem_ok);
}

static inline void send(doorways_Crowd *crowd, int walker, doorways_Area goal) {
  expect_ok(doorways_Crowd_send(crowd, walker, &goal));
}

static inline int add_door(doorways_Crowd *crowd, int column, int row) {
  doorways_Area cell = one_cell(column, row);
  doorways_IntOrProblem added = doorways_Crowd_add_door(crowd, &cell);
  assert(added.kind == doorways_IntOrProblem_ok);
  return (int)added.ok;
}

static inline void set_door(doorways_Crowd *crowd, int door, bool is_open) {
  expect_ok(is_open ? doorways_Crowd_open_door(crowd, door) : doorways_Crowd_shut_door(crowd, door));
}

static inline bool is_shut(const doorways_Crowd *crowd, int door) {
  doorways_DoorStateOrProblem state = doorways_Crowd_door_state(crowd, door);
  assert(state.kind == doorways_DoorStateOrProblem_ok);
  return state.ok == doorways_DoorState_shut;
}

// Frees both lists.
static inline void expect_same(doorways_PositionList expected, doorways_PositionList found) {
  assert(found.size == expected.size);
  for (size_t i = 0; i < expected.size; i++) {
    doorways_Position one = expected.data[i], other = found.data[i];
    assert(one.walker == other.walker && one.status == other.status);
    assert(one.center.x == other.center.x && one.center.y == other.center.y);
  }

  doorways_drop_PositionList(&expected);
  doorways_drop_PositionList(&found);
}
