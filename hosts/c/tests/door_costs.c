// Shuts doors on large floors. It prints how long that took, and fails if many doors cost much more
// than one.
#include "hall.h"
#include <time.h>

static void ignore(void *context, const doorways_Event *event) { (void)context, (void)event; }

// A wall has 60 doors, with a walker in each. Returns the processor time that it takes to shut some,
// with a new goal for a walker after each, and to step until they're shut.
static double seconds_to_shut(int side, int doors) {
  uint8_t *cells = open_cells(side, side);
  for (int row = 0; row < side; row++) cells[row * side + side / 2] = row % 8 != 0;
  doorways_Crowd crowd = new_crowd(side, side, cells, usual);
  free(cells);

  doorways_Area ends[] = {{0, 0, 1, side}, {side - 1, 0, 1, side}};
  for (int door = 0; door < 60; door++) {
    add_door(&crowd, side / 2, door * 8);
    send(&crowd, add(&crowd, middle_of(side / 2, door * 8), RADIUS, SPEED), ends[door % 2]);
  }

  clock_t start = clock();
  for (int door = 0; door < doors; door++) {
    set_door(&crowd, door, false);
    send(&crowd, door, ends[1 - door % 2]);
  }

  for (int step = 0; step < 10; step++) doorways_Crowd_step(&crowd, ignore, NULL);
  double seconds = (double)(clock() - start) / CLOCKS_PER_SEC;
  assert(is_shut(&crowd, doors - 1));
  doorways_drop_Crowd(&crowd);
  printf("shutting %d of the doors took %.3f s, on a floor of %d a side\n", doors, seconds, side);
  return seconds;
}

static void fifty_doors_cost_about_as_much_as_one(void) {
  double one = 0, fifty = 0;
  for (int run = 0; run < 3; run++) {
    one += seconds_to_shut(1024, 1);
    fifty += seconds_to_shut(1024, 50);
  }

  assert(fifty < 2 * one);
  seconds_to_shut(doorways_max_side, 50);
}

int main(void) {
  setvbuf(stdout, NULL, _IOLBF, 0);
  fifty_doors_cost_about_as_much_as_one();
}
