// Long lines wait in a street for the gap at its end. It prints how long they took, and fails if they
// were too slow, or if anyone in a moving line was reported as stuck.
#include "hall.h"
#include <stdlib.h>

enum { YARD = 40 };

// A street that's `lanes` wide ends at a wall in column `length`, which has a gap that leads to a yard.
static Hall open_street(int length, int lanes, doorways_Settings settings) {
  int width = length + YARD;
  uint8_t *cells = calloc(width, HEIGHT);
  assert(cells);
  for (int row = 0; row < HEIGHT; row++) {
    for (int column = 0; column <= length; column++) {
      cells[row * width + column] = row < DOOR_ROW || row >= DOOR_ROW + (column < length ? lanes : 1);
    }
  }

  doorways_Bytes bytes = {cells, (size_t)width * HEIGHT};
  doorways_CrowdOrProblem made = doorways_Crowd_new(width, HEIGHT, bytes, &settings);
  assert(made.kind == doorways_CrowdOrProblem_ok);
  free(cells);
  return (Hall){.crowd = made.ok};
}

static int add_bound_for(Hall *hall, doorways_Area goal, int column, int row, int radius, int speed) {
  doorways_Point center = {column * CELL + CELL / 2, row * CELL + CELL / 2};
  assert(doorways_Crowd_add(&hall->crowd, &center, radius, speed).kind == doorways_IntOrProblem_ok);
  assert(doorways_Crowd_send(&hall->crowd, hall->walkers, &goal).kind == doorways_NothingOrProblem_ok);
  hall->present++;
  return hall->walkers++;
}

static doorways_Area far_side(int length) { return (doorways_Area){length + YARD - 1, 0, 1, HEIGHT}; }

static void add_line(Hall *hall, int length, int lanes, int count, int radius, int spread) {
  for (int place = 0; place < count; place++) {
    int speed = SPEED + between(-spread, spread);
    add_bound_for(hall, far_side(length), length - 5 - place / lanes, DOOR_ROW + place % lanes, radius, speed);
  }
}

// These come from the yard, for the end of the street.
static void add_visitors(Hall *hall, int length, int count) {
  doorways_Area end = {length - 1, DOOR_ROW, 1, 2};
  for (int place = 0; place < count; place++) {
    add_bound_for(hall, end, length + 5 + place / PER_COLUMN, 1 + place % PER_COLUMN, RADIUS, SPEED);
  }
}

static void the_tail_of_a_long_line_waits(void) {
  Hall hall = open_street(160, 2, usual);
  add_line(&hall, 160, 2, 300, RADIUS, 0);
  add_visitors(&hall, 160, 40);
  finish(&hall, "a long line", 4500);
  assert(hall.stuck == 0);
}

// Walkers of radius 500 start shoulder to shoulder, so the tail is pushed far back as they spread out.
// In some lines, everyone's goal keeps moving.
static void nobody_in_any_moving_line_is_stuck(void) {
  for (int draw = 0; draw < 4; draw++) {
    int radius = draw % 2 ? 500 : RADIUS, lanes = 2 + draw % 2, length = between(200, 400);
    doorways_Settings settings = {radius, between(1, 30), between(50, 200)};
    Hall hall = open_street(length, lanes, settings);
    add_line(&hall, length, lanes, between(350, 2 * length - 10), radius, draw < 2 ? 0 : 20);
    if (draw == 0) add_visitors(&hall, length, 20);
    while (hall.steps < 3500) {
      step_and_remove_arrivals(&hall);
      if (draw < 2 || hall.steps % 25 != 0) continue;

      doorways_Area goal = far_side(length - hall.steps / 25 % 2);
      for (int walker = 0; walker < hall.walkers; walker++) (void)doorways_Crowd_send(&hall.crowd, walker, &goal);
    }

    int arrived = hall.walkers - hall.present;
    printf("a drawn line: %d of %d arrived, with %d reports of stuck\n", arrived, hall.walkers, hall.stuck);
    assert(arrived >= 100 && hall.stuck == 0);
    doorways_drop_Crowd(&hall.crowd);
  }
}

static void a_jam_that_is_not_in_the_line_is_reported_on_time(void) {
  Hall hall = open_street(160, 2, usual);
  add_line(&hall, 160, 2, 100, RADIUS, 0);
  for (int place = 0; place < 6; place++) {
    add_bound_for(&hall, far_side(160), 19 - place / 2, DOOR_ROW + place % 2, RADIUS, SPEED);
  }

  // These very slow walkers block the street.
  for (int post = 0; post < 9; post++) {
    doorways_Point center = {20400 + post / 3 * 600, DOOR_ROW * CELL + 400 + post % 3 * 600};
    assert(doorways_Crowd_add(&hall.crowd, &center, RADIUS, 1).kind == doorways_IntOrProblem_ok);
  }

  while (hall.steps < 600) step_and_remove_arrivals(&hall);
  printf("a blocked street: %d reports of stuck\n", hall.stuck);
  assert(hall.stuck >= 6);
  doorways_drop_Crowd(&hall.crowd);
}

int main(void) {
  setvbuf(stdout, NULL, _IOLBF, 0);
  a_jam_that_is_not_in_the_line_is_reported_on_time();
  nobody_in_any_moving_line_is_stuck();
  the_tail_of_a_long_line_waits();
}
