// Shuts doors on large floors. It prints how long that took, and fails if many doors cost much more
// than one.
#include "hall.h"
#include <stdlib.h>
#include <time.h>

static void ignore(void *context, const doorways_Event *event) { (void)context, (void)event; }

// A wall has 60 doors, with a walker in each. Returns the processor time that it takes to shut some,
// with a new goal for a walker after each, and to step until they're shut.
static double seconds_to_shut(int side, int doors) {
  uint8_t *cells = calloc(side, side);
  assert(cells);
  for (int row = 0; row < side; row++) cells[row * side + side / 2] = row % 8 != 0;
  doorways_Bytes bytes = {cells, (size_t)side * side};
  doorways_CrowdOrProblem made = doorways_Crowd_new(side, side, bytes, &usual);
  assert(made.kind == doorways_CrowdOrProblem_ok);
  free(cells);

  doorways_Crowd *crowd = &made.ok;
  doorways_Area ends[] = {{0, 0, 1, side}, {side - 1, 0, 1, side}};
  for (int door = 0; door < 60; door++) {
    doorways_Point center = {side / 2 * CELL + CELL / 2, door * 8 * CELL + CELL / 2};
    add_door(crowd, side / 2, door * 8);
    assert(doorways_Crowd_add(crowd, &center, RADIUS, SPEED).kind == doorways_IntOrProblem_ok);
    assert(doorways_Crowd_send(crowd, door, &ends[door % 2]).kind == doorways_NothingOrProblem_ok);
  }

  clock_t start = clock();
  for (int door = 0; door < doors; door++) {
    set_door(crowd, door, false);
    assert(doorways_Crowd_send(crowd, door, &ends[1 - door % 2]).kind == doorways_NothingOrProblem_ok);
  }

  for (int step = 0; step < 10; step++) doorways_Crowd_step(crowd, ignore, NULL);
  double seconds = (double)(clock() - start) / CLOCKS_PER_SEC;
  assert(doorways_Crowd_door_state(crowd, doors - 1).ok == doorways_DoorState_shut);
  doorways_drop_Crowd(crowd);
  printf("shutting %d of the doors took %.3f s, on a floor of %d a side\n", doors, seconds, side);
  return seconds;
}

static void fifty_doors_cost_about_as_much_as_one(void) {
  double one = 0, fifty = 0;
  for (int run = 0; run < 3; run++) {
    one += seconds_to_shut(1024, 1);
    fifty += seconds_to_shut(1024, 50);
  }

  assert(fifty < 2 * one);
  seconds_to_shut(doorways_max_side, 50);
}

int main(void) {
  setvbuf(stdout, NULL, _IOLBF, 0);
  fifty_doors_cost_about_as_much_as_one();
}
