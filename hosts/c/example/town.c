// A small game: two crowds of 150 swap sides through a town wall that has one door and one alley.
// It draws the town now and then, and takes each walker off the floor when it arrives.
#include "doorways.h"
#include <stdio.h>
#include <stdlib.h>

enum { WIDTH = 64, HEIGHT = 17, GROUP = 150, WALKERS = 2 * GROUP, CELL = doorways_cell_size };
enum { STEPS_PER_PICTURE = 500, MAX_STEPS = 20000 };

static uint8_t walls[HEIGHT][WIDTH];

static void build_walls(void) {
  for (int row = 0; row < HEIGHT; row++) walls[row][31] = row != 4 && row != 12;
  for (int column = 28; column < 35; column++) walls[11][column] = walls[13][column] = 1;
}

static void check(bool is_ok, const char *action) {
  if (is_ok) return;
  fprintf(stderr, "couldn't %s\n", action);
  exit(1);
}

// Walkers with even ids go east, and the others west.
static void add_walker(doorways_Crowd *crowd, int place, bool goes_east) {
  int column = 4 + place / 15 * 2, row = 1 + place % 15;
  if (!goes_east) column = WIDTH - 1 - column;

  doorways_Point center = {column * CELL + CELL / 2, row * CELL + CELL / 2};
  int64_t radius = 250 + place % 3 * 50, speed = 90 + place % 7 * 5;
  doorways_IntOrProblem added = doorways_Crowd_add(crowd, &center, radius, speed);
  check(added.kind == doorways_IntOrProblem_ok, "add a walker");

  doorways_Area goal = {.column = goes_east ? WIDTH - 1 : 0, .row = 0, .width = 1, .height = HEIGHT};
  check(doorways_Crowd_send(crowd, added.ok, &goal).kind == doorways_NothingOrProblem_ok, "send it");
}

typedef struct { int64_t arrivals[WALKERS]; int arrived, stuck; } News;

// The crowd can't be used from in here, so this only takes notes.
static void on_event(void *context, const doorways_Event *event) {
  News *news = context;
  if (event->kind == doorways_EventKind_arrived) news->arrivals[news->arrived++] = event->walker;
  else news->stuck++;
}

// > and < are on the move, and e and w wait to go east and west.
static void draw(const doorways_Crowd *crowd, int step) {
  char picture[HEIGHT][WIDTH];
  for (int row = 0; row < HEIGHT; row++) {
    for (int column = 0; column < WIDTH; column++) picture[row][column] = walls[row][column] ? '#' : ' ';
  }

  doorways_PositionList positions = doorways_Crowd_positions(crowd);
  for (size_t i = 0; i < positions.size; i++) {
    doorways_Position at = positions.data[i];
    bool waits = at.status == doorways_Status_waiting || at.status == doorways_Status_held;
    const char *marks = waits ? "ew" : "><";
    picture[at.center.y / CELL][at.center.x / CELL] = marks[at.walker % 2];
  }

  printf("step %d, %zu walkers\n", step, positions.size);
  for (int row = 0; row < HEIGHT; row++) printf("|%.*s|\n", WIDTH, picture[row]);
  doorways_drop_PositionList(&positions);
}

int main(void) {
  build_walls();
  doorways_Settings settings = {.max_radius = 350, .admissions_per_turn = 12, .patience = 300};
  doorways_Bytes cells = {(const uint8_t *)walls, sizeof walls};
  doorways_CrowdOrProblem made = doorways_Crowd_new(WIDTH, HEIGHT, cells, &settings);
  check(made.kind == doorways_CrowdOrProblem_ok, "make the crowd");

  doorways_Crowd *crowd = &made.ok;
  for (int i = 0; i < WALKERS; i++) add_walker(crowd, i / 2, i % 2 == 0);

  News news = {0};
  int step = 0, removed = 0;
  for (; news.arrived < WALKERS && step < MAX_STEPS; step++) {
    if (step % STEPS_PER_PICTURE == 0) draw(crowd, step);
    doorways_Crowd_step(crowd, on_event, &news);
    for (; removed < news.arrived; removed++) {
      doorways_NothingOrProblem result = doorways_Crowd_remove(crowd, news.arrivals[removed]);
      check(result.kind == doorways_NothingOrProblem_ok, "remove a walker");
    }
  }

  printf("%d of %d arrived, with %d reported stuck, in %d steps\n", news.arrived, WALKERS, news.stuck, step);
  doorways_drop_Crowd(crowd);
  return news.arrived < WALKERS;
}
