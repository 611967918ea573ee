// Tests the library through its C interface.
#include "calls.h"
#include <string.h>

static const doorways_Settings settings = {.max_radius = 500, .admissions_per_turn = 5, .patience = 50};

typedef struct { int count; doorways_Event last; } Events;

static void record(void *context, const doorways_Event *event) {
  Events *events = context;
  events->count++;
  events->last = *event;
}

static Events run(doorways_Crowd *crowd, int steps) {
  Events events = {0};
  for (int step = 0; step < steps; step++) doorways_Crowd_step(crowd, record, &events);
  return events;
}

static void an_arrival_is_called_back_once(void) {
  uint8_t cells[] = {0, 1, 0,
                     0, 0, 0};
  doorways_Crowd crowd = new_crowd(3, 2, cells, settings);
  cells[4] = 1;  // The crowd has its own copy, so this doesn't close the way.

  int walker = add(&crowd, (doorways_Point){500, 500}, 300, 100);
  send(&crowd, walker, one_cell(2, 0));
  Events events = run(&crowd, 200);
  assert(events.count == 1 && events.last.kind == doorways_EventKind_arrived);
  assert(events.last.walker == walker);

  doorways_PositionList positions = doorways_Crowd_positions(&crowd);
  assert(positions.size == 1 && positions.data[0].walker == walker);
  doorways_Point center = positions.data[0].center;
  assert(center.x == events.last.center.x && center.x / doorways_cell_size == 2);
  assert(center.y == events.last.center.y && center.y / doorways_cell_size == 0);
  doorways_drop_PositionList(&positions);
  doorways_drop_Crowd(&crowd);
}

static void a_walker_that_is_stuck_is_called_back(void) {
  const uint8_t cells[] = {0, 0, 0, 1, 0};
  doorways_Crowd crowd = new_crowd(5, 1, cells, settings);
  int walker = add(&crowd, (doorways_Point){500, 500}, 300, 100);
  send(&crowd, walker, one_cell(4, 0));
  Events events = run(&crowd, 10);
  assert(events.count == 1 && events.last.kind == doorways_EventKind_no_route);

  // These three fill the dead end, until the game removes two.
  int blocker = add(&crowd, (doorways_Point){2100, 500}, 300, 100);
  add(&crowd, (doorways_Point){2700, 500}, 300, 100);
  add(&crowd, (doorways_Point){1500, 500}, 300, 100);
  send(&crowd, walker, one_cell(2, 0));
  events = run(&crowd, 500);
  assert(events.count == 1 && events.last.kind == doorways_EventKind_stuck);
  assert(events.last.walker == walker);

  expect_ok(doorways_Crowd_remove(&crowd, blocker));
  expect_ok(doorways_Crowd_remove(&crowd, blocker + 2));
  events = run(&crowd, 500);
  assert(events.count == 1 && events.last.kind == doorways_EventKind_arrived);
  doorways_drop_Crowd(&crowd);
}

static void bad_arguments_fail_without_stopping_the_game(void) {
  const uint8_t cells[] = {0, 255};
  doorways_CrowdOrProblem made = doorways_Crowd_new(2, 2, (doorways_Bytes){cells, sizeof cells}, &settings);
  assert(made.kind == doorways_CrowdOrProblem_failed && made.failed == doorways_Problem_bad_floor);

  doorways_Crowd crowd = new_crowd(2, 1, cells, settings);
  const doorways_Point walls[] = {{1500, 500}, {INT64_MAX, INT64_MIN}};
  for (int i = 0; i < 2; i++) {
    doorways_IntOrProblem added = doorways_Crowd_add(&crowd, &walls[i], 300, 100);
    assert(added.kind == doorways_IntOrProblem_failed && added.failed == doorways_Problem_in_wall);
  }

  doorways_NothingOrProblem removed = doorways_Crowd_remove(&crowd, -1);
  assert(removed.kind == doorways_NothingOrProblem_failed);
  assert(removed.failed == doorways_Problem_unknown_walker);
  doorways_drop_Crowd(&crowd);
}

// The route winds along every other row, which makes it 8 million cells long.
static void the_largest_floor_holds_a_winding_route(void) {
  enum { SIDE = doorways_max_side };
  uint8_t *cells = open_cells(SIDE, SIDE);
  for (int row = 1; row < SIDE; row += 2) {
    memset(cells + row * SIDE, 1, SIDE);
    cells[row * SIDE + (row % 4 == 1 ? SIDE - 1 : 0)] = 0;
  }

  doorways_Crowd crowd = new_crowd(SIDE, SIDE, cells, settings);
  free(cells);
  send(&crowd, add(&crowd, (doorways_Point){500, 500}, 300, 100), one_cell(0, SIDE - 1));
  assert(run(&crowd, 100).count == 0);

  doorways_PositionList positions = doorways_Crowd_positions(&crowd);
  assert(positions.data[0].center.x == 10500 && positions.data[0].center.y == 500);
  doorways_drop_PositionList(&positions);
  doorways_drop_Crowd(&crowd);
}

int main(void) {
  an_arrival_is_called_back_once();
  a_walker_that_is_stuck_is_called_back();
  bad_arguments_fail_without_stopping_the_game();
  the_largest_floor_holds_a_winding_route();
  puts("passed");
}
