// A hall that has a wall down the middle, and crowds to cross it.
#include "calls.h"

enum { WIDTH = 64, HEIGHT = 21, DOOR_COLUMN = 32, DOOR_ROW = 10, PER_COLUMN = 19 };
enum { MAX_WALKERS = 4096, RADIUS = 300, SPEED = 100 };

static const doorways_Settings usual = {.max_radius = RADIUS, .admissions_per_turn = 8, .patience = 200};

typedef struct { uint8_t cells[HEIGHT][WIDTH]; } Walls;

// `walkers` counts those who have set out, and `present` those of them who are still on the floor.
// `arrivals` has those who arrived in the last step.
typedef struct {
  doorways_Crowd crowd;
  int walkers, present, steps, stuck, last_stuck, shut_out, doors_shut;
  int arrivals[MAX_WALKERS], arrived;
} Hall;

static inline Walls wall_with_door(int width) {
  Walls walls = {0};
  for (int row = 0; row < HEIGHT; row++) {
    walls.cells[row][DOOR_COLUMN] = row < DOOR_ROW || row >= DOOR_ROW + width;
  }

  return walls;
}

static inline Hall open_hall(Walls walls, doorways_Settings settings) {
  return (Hall){.crowd = new_crowd(WIDTH, HEIGHT, walls.cells, settings)};
}

static inline doorways_Area whole_column(int column) {
  return (doorways_Area){.column = column, .row = 0, .width = 1, .height = HEIGHT};
}

// Counts a walker that has just been added, and gives it its first goal.
static inline void set_out(Hall *hall, int walker, doorways_Area goal) {
  assert(walker == hall->walkers && walker < MAX_WALKERS);
  send(&hall->crowd, walker, goal);
  hall->walkers++;
  hall->present++;
}

// Adds a walker at the center of a cell, and sends it to the far end of the hall.
static inline void add_crosser(Hall *hall, int column, int row, int speed) {
  int walker = add(&hall->crowd, middle_of(column, row), RADIUS, speed);
  set_out(hall, walker, whole_column(column < DOOR_COLUMN ? WIDTH - 1 : 0));
}

// Fills every other column from each end, with west and east by turns.
static inline void add_crowds(Hall *hall, int west, int east, int speed) {
  for (int place = 0; place < west || place < east; place++) {
    int column = 3 + place / PER_COLUMN * 2, row = 1 + place % PER_COLUMN;
    if (place < west) add_crosser(hall, column, row, speed);
    if (place < east) add_crosser(hall, WIDTH - 1 - column, row, speed);
  }
}

// Fills every column, from just short of the door westward.
static inline void add_throng(Hall *hall, int count) {
  for (int place = 0; place < count; place++) {
    add_crosser(hall, 28 - place / PER_COLUMN, 1 + place % PER_COLUMN, SPEED);
  }
}

// Returns a hall with a hundred at each end.
static inline Hall crowded_hall(Walls walls, doorways_Settings settings) {
  Hall hall = open_hall(walls, settings);
  add_crowds(&hall, 100, 100, SPEED);
  return hall;
}

static inline void on_event(void *context, const doorways_Event *event) {
  Hall *hall = context;
  assert(event->kind != doorways_EventKind_no_route);
  hall->stuck += event->kind == doorways_EventKind_stuck;
  if (event->kind == doorways_EventKind_stuck) hall->last_stuck = (int)event->walker;
  hall->shut_out += event->kind == doorways_EventKind_shut_out;
  hall->doors_shut += event->kind == doorways_EventKind_door_shut;
  if (event->kind == doorways_EventKind_arrived) hall->arrivals[hall->arrived++] = (int)event->walker;
}

static inline void step(Hall *hall) {
  hall->arrived = 0;
  hall->steps++;
  doorways_Crowd_step(&hall->crowd, on_event, hall);
}

static inline void step_and_remove_arrivals(Hall *hall) {
  step(hall);
  for (int at = 0; at < hall->arrived; at++) {
    expect_ok(doorways_Crowd_remove(&hall->crowd, hall->arrivals[at]));
    hall->present--;
  }
}

// Runs the hall until everyone has arrived, which must be by step `limit`, and then frees it.
static inline void finish(Hall *hall, const char *title, int limit) {
  while (hall->present > 0 && hall->steps < limit) step_and_remove_arrivals(hall);
  printf("%s: %d of %d arrived in %d steps, with %d reports of stuck\n", title,
         hall->walkers - hall->present, hall->walkers, hall->steps, hall->stuck);
  assert(hall->present == 0);
  doorways_drop_Crowd(&hall->crowd);
}
