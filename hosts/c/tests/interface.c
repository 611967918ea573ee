// Tests the library through its C interface.
#undef NDEBUG
#include "doorways.h"
#include <assert.h>
#include <stdio.h>
#include <stdlib.h>
#include <string.h>

static doorways_CrowdOrProblem new_crowd(int width, int height, const uint8_t *cells, size_t size) {
  doorways_Settings settings = {.max_radius = 500, .admissions_per_turn = 5, .patience = 50};
  return doorways_Crowd_new(width, height, (doorways_Bytes){cells, size}, &settings);
}

static int64_t add(doorways_Crowd *crowd, int64_t x, int64_t y) {
  doorways_IntOrProblem added = doorways_Crowd_add(crowd, &(doorways_Point){x, y}, 300, 100);
  assert(added.kind == doorways_IntOrProblem_ok);
  return added.ok;
}

static void send(doorways_Crowd *crowd, int64_t walker, int column, int row) {
  doorways_Area goal = {.column = column, .row = row, .width = 1, .height = 1};
  assert(doorways_Crowd_send(crowd, walker, &goal).kind == doorways_NothingOrProblem_ok);
}

typedef struct { int count; doorways_Event last; } Events;

static void record(void *context, const doorways_Event *event) {
  Events *events = context;
  events->count++;
  events->last = *event;
}

static Events run(doorways_Crowd *crowd, int steps) {
  Events events = {0};
  for (int step = 0; step < steps; step++) doorways_Crowd_step(crowd, record, &events);
  return events;
}

static void an_arrival_is_called_back_once(void) {
  uint8_t cells[] = {0, 1, 0,
                     0, 0, 0};
  doorways_CrowdOrProblem made = new_crowd(3, 2, cells, sizeof cells);
  assert(made.kind == doorways_CrowdOrProblem_ok);
  cells[4] = 1;  // The crowd has its own copy, so this doesn't close the way.

  int64_t walker = add(&made.ok, 500, 500);
  send(&made.ok, walker, 2, 0);
  Events events = run(&made.ok, 200);
  assert(events.count == 1 && events.last.kind == doorways_EventKind_arrived);
  assert(events.last.walker == walker);

  doorways_PositionList positions = doorways_Crowd_positions(&made.ok);
  assert(positions.size == 1 && positions.data[0].walker == walker);
  doorways_Point center = positions.data[0].center;
  assert(center.x == events.last.center.x && center.x / doorways_cell_size == 2);
  assert(center.y == events.last.center.y && center.y / doorways_cell_size == 0);
  doorways_drop_PositionList(&positions);
  doorways_drop_Crowd(&made.ok);
}

static void a_walker_that_is_stuck_is_called_back(void) {
  const uint8_t cells[] = {0, 0, 0, 1, 0};
  doorways_CrowdOrProblem made = new_crowd(5, 1, cells, sizeof cells);
  assert(made.kind == doorways_CrowdOrProblem_ok);
  int64_t walker = add(&made.ok, 500, 500);
  send(&made.ok, walker, 4, 0);
  Events events = run(&made.ok, 10);
  assert(events.count == 1 && events.last.kind == doorways_EventKind_no_route);

  // These three fill the dead end, until the game removes two.
  int64_t blocker = add(&made.ok, 2100, 500);
  add(&made.ok, 2700, 500);
  add(&made.ok, 1500, 500);
  send(&made.ok, walker, 2, 0);
  events = run(&made.ok, 500);
  assert(events.count == 1 && events.last.kind == doorways_EventKind_stuck);
  assert(events.last.walker == walker);

  assert(doorways_Crowd_remove(&made.ok, blocker).kind == doorways_NothingOrProblem_ok);
  assert(doorways_Crowd_remove(&made.ok, blocker + 2).kind == doorways_NothingOrProblem_ok);
  events = run(&made.ok, 500);
  assert(events.count == 1 && events.last.kind == doorways_EventKind_arrived);
  doorways_drop_Crowd(&made.ok);
}

static void bad_arguments_fail_without_stopping_the_game(void) {
  const uint8_t cells[] = {0, 255};
  doorways_CrowdOrProblem made = new_crowd(2, 2, cells, sizeof cells);
  assert(made.kind == doorways_CrowdOrProblem_failed && made.failed == doorways_Problem_bad_floor);

  made = new_crowd(2, 1, cells, sizeof cells);
  assert(made.kind == doorways_CrowdOrProblem_ok);
  const doorways_Point walls[] = {{1500, 500}, {INT64_MAX, INT64_MIN}};
  for (int i = 0; i < 2; i++) {
    doorways_IntOrProblem added = doorways_Crowd_add(&made.ok, &walls[i], 300, 100);
    assert(added.kind == doorways_IntOrProblem_failed && added.failed == doorways_Problem_in_wall);
  }

  doorways_NothingOrProblem removed = doorways_Crowd_remove(&made.ok, -1);
  assert(removed.kind == doorways_NothingOrProblem_failed);
  assert(removed.failed == doorways_Problem_unknown_walker);
  doorways_drop_Crowd(&made.ok);
}

// The route winds along every other row, which makes it 8 million cells long.
static void the_largest_floor_holds_a_winding_route(void) {
  enum { SIDE = doorways_max_side };
  uint8_t *cells = calloc(SIDE, SIDE);
  assert(cells);
  for (int row = 1; row < SIDE; row += 2) {
    memset(cells + row * SIDE, 1, SIDE);
    cells[row * SIDE + (row % 4 == 1 ? SIDE - 1 : 0)] = 0;
  }

  doorways_CrowdOrProblem made = new_crowd(SIDE, SIDE, cells, SIDE * SIDE);
  assert(made.kind == doorways_CrowdOrProblem_ok);
  free(cells);
  send(&made.ok, add(&made.ok, 500, 500), 0, SIDE - 1);
  assert(run(&made.ok, 100).count == 0);

  doorways_PositionList positions = doorways_Crowd_positions(&made.ok);
  assert(positions.data[0].center.x == 10500 && positions.data[0].center.y == 500);
  doorways_drop_PositionList(&positions);
  doorways_drop_Crowd(&made.ok);
}

int main(void) {
  an_arrival_is_called_back_once();
  a_walker_that_is_stuck_is_called_back();
  bad_arguments_fail_without_stopping_the_game();
  the_largest_floor_holds_a_winding_route();
  puts("passed");
}
