// A hall that has a wall down the middle, and crowds to cross it.
#include "doorways.h"
#include <assert.h>
#include <stdio.h>

enum { WIDTH = 64, HEIGHT = 21, DOOR_COLUMN = 32, DOOR_ROW = 10, PER_COLUMN = 19 };
enum { MAX_WALKERS = 4096, RADIUS = 300, SPEED = 100, CELL = doorways_cell_size };

static const doorways_Settings usual = {.max_radius = RADIUS, .admissions_per_turn = 8, .patience = 200};

typedef struct { uint8_t cells[HEIGHT][WIDTH]; } Walls;

// `arrivals` has those who arrived in the last step.
typedef struct {
  doorways_Crowd crowd;
  int walkers, present, steps, stuck, last_stuck, shut_out;
  int arrivals[MAX_WALKERS], arrived;
} Hall;

// The same numbers come in every run.
static inline int between(int low, int high) {
  static uint64_t dice;
  dice = dice * 6364136223846793005u + 1442695040888963407u;
  return low + (int)((dice >> 33) % (uint64_t)(high - low + 1));
}

static inline Walls wall_with_door(int width) {
  Walls walls = {0};
  for (int row = 0; row < HEIGHT; row++) {
    walls.cells[row][DOOR_COLUMN] = row < DOOR_ROW || row >= DOOR_ROW + width;
  }

  return walls;
}

static inline Hall open_hall(Walls walls, doorways_Settings settings) {
  doorways_Bytes cells = {(const uint8_t *)walls.cells, sizeof walls.cells};
  doorways_CrowdOrProblem made = doorways_Crowd_new(WIDTH, HEIGHT, cells, &settings);
  assert(made.kind == doorways_CrowdOrProblem_ok);
  return (Hall){.crowd = made.ok};
}

static inline void send_to_column(Hall *hall, int walker, int column) {
  doorways_Area goal = {.column = column, .row = 0, .width = 1, .height = HEIGHT};
  assert(doorways_Crowd_send(&hall->crowd, walker, &goal).kind == doorways_NothingOrProblem_ok);
}

// Adds a walker at the center of a cell, and sends it to the far end.
static inline int add_walker(Hall *hall, int column, int row, int speed) {
  doorways_Point center = {column * CELL + CELL / 2, row * CELL + CELL / 2};
  assert(hall->walkers < MAX_WALKERS);
  assert(doorways_Crowd_add(&hall->crowd, &center, RADIUS, speed).kind == doorways_IntOrProblem_ok);
  send_to_column(hall, hall->walkers, column < DOOR_COLUMN ? WIDTH - 1 : 0);
  hall->present++;
  return hall->walkers++;
}

static inline int add_door(doorways_Crowd *crowd, int column, int row) {
  doorways_Area cell = {.column = column, .row = row, .width = 1, .height = 1};
  doorways_IntOrProblem added = doorways_Crowd_add_door(crowd, &cell);
  assert(added.kind == doorways_IntOrProblem_ok);
  return (int)added.ok;
}

static inline void set_door(doorways_Crowd *crowd, int door, bool is_open) {
  doorways_NothingOrProblem result =
      is_open ? doorways_Crowd_open_door(crowd, door) : doorways_Crowd_shut_door(crowd, door);
  assert(result.kind == doorways_NothingOrProblem_ok);
}

static inline void add_crowds(Hall *hall, int west, int east, int speed) {
  for (int place = 0; place < west || place < east; place++) {
    int column = 3 + place / PER_COLUMN * 2, row = 1 + place % PER_COLUMN;
    if (place < west) add_walker(hall, column, row, speed);
    if (place < east) add_walker(hall, WIDTH - 1 - column, row, speed);
  }
}

static inline void on_event(void *context, const doorways_Event *event) {
  Hall *hall = context;
  assert(event->kind != doorways_EventKind_no_route);
  hall->stuck += event->kind == doorways_EventKind_stuck;
  if (event->kind == doorways_EventKind_stuck) hall->last_stuck = (int)event->walker;
  hall->shut_out += event->kind == doorways_EventKind_shut_out;
  if (event->kind == doorways_EventKind_arrived) hall->arrivals[hall->arrived++] = (int)event->walker;
}

static inline void step(Hall *hall) {
  hall->arrived = 0;
  hall->steps++;
  doorways_Crowd_step(&hall->crowd, on_event, hall);
}

static inline void step_and_remove_arrivals(Hall *hall) {
  step(hall);
  for (int at = 0; at < hall->arrived; at++) {
    assert(doorways_Crowd_remove(&hall->crowd, hall->arrivals[at]).kind == doorways_NothingOrProblem_ok);
    hall->present--;
  }
}

// Runs the hall until everyone has arrived, which must be by step `limit`, and then frees it.
static inline void finish(Hall *hall, const char *title, int limit) {
  while (hall->present > 0 && hall->steps < limit) step_and_remove_arrivals(hall);
  printf("%s: %d of %d arrived in %d steps, with %d reports of stuck\n", title,
         hall->walkers - hall->present, hall->walkers, hall->steps, hall->stuck);
  assert(hall->present == 0);
  doorways_drop_Crowd(&hall->crowd);
}
