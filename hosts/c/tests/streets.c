// Long lines wait in a street for the gap at its end. It prints how long they took, and fails if they
// were too slow, or if anyone in a moving line was reported as stuck.
#include "hall.h"

enum { YARD = 40 };

// A street that's `lanes` wide ends at a wall in column `length`, which has a gap that leads to a yard.
static Hall open_street(int length, int lanes, doorways_Settings settings) {
  int width = length + YARD;
  uint8_t *cells = open_cells(width, HEIGHT);
  for (int row = 0; row < HEIGHT; row++) {
    for (int column = 0; column <= length; column++) {
      cells[row * width + column] = row < DOOR_ROW || row >= DOOR_ROW + (column < length ? lanes : 1);
    }
  }

  Hall hall = {.crowd = new_crowd(width, HEIGHT, cells, settings)};
  free(cells);
  return hall;
}

static doorways_Area far_side(int length) { return whole_column(length + YARD - 1); }

static void add_line(Hall *hall, int length, int lanes, int count, int radius, int spread) {
  for (int place = 0; place < count; place++) {
    doorways_Point center = middle_of(length - 5 - place / lanes, DOOR_ROW + place % lanes);
    set_out(hall, add(&hall->crowd, center, radius, SPEED + between(-spread, spread)), far_side(length));
  }
}

// These come from the yard, for the end of the street.
static void add_visitors(Hall *hall, int length, int count) {
  doorways_Area end = {length - 1, DOOR_ROW, 1, 2};
  for (int place = 0; place < count; place++) {
    doorways_Point center = middle_of(length + 5 + place / PER_COLUMN, 1 + place % PER_COLUMN);
    set_out(hall, add(&hall->crowd, center, RADIUS, SPEED), end);
  }
}

static void the_tail_of_a_long_line_waits(void) {
  Hall hall = open_street(160, 2, usual);
  add_line(&hall, 160, 2, 300, RADIUS, 0);
  add_visitors(&hall, 160, 40);
  finish(&hall, "a long line", 4500);
  assert(hall.stuck == 0);
}

// Walkers of radius 500 start shoulder to shoulder, so the tail is pushed far back as they spread out.
// In some lines, everyone's goal keeps moving.
static void nobody_in_any_moving_line_is_stuck(void) {
  for (int draw = 0; draw < 4; draw++) {
    int radius = draw % 2 ? 500 : RADIUS, lanes = 2 + draw % 2, length = between(200, 400);
    doorways_Settings settings = {radius, between(1, 30), between(50, 200)};
    Hall hall = open_street(length, lanes, settings);
    add_line(&hall, length, lanes, between(350, 2 * length - 10), radius, draw < 2 ? 0 : 20);
    if (draw == 0) add_visitors(&hall, length, 20);
    while (hall.steps < 3500) {
      step_and_remove_arrivals(&hall);
      if (draw < 2 || hall.steps % 25 != 0) continue;

      doorways_Area goal = far_side(length - hall.steps / 25 % 2);
      for (int walker = 0; walker < hall.walkers; walker++) (void)doorways_Crowd_send(&hall.crowd, walker, &goal);
    }

    int arrived = hall.walkers - hall.present;
    printf("a drawn line: %d of %d arrived, with %d reports of stuck\n", arrived, hall.walkers, hall.stuck);
    assert(arrived >= 100 && hall.stuck == 0);
    doorways_drop_Crowd(&hall.crowd);
  }
}

static void a_jam_that_is_not_in_the_line_is_reported_on_time(void) {
  Hall hall = open_street(160, 2, usual);
  add_line(&hall, 160, 2, 100, RADIUS, 0);
  for (int place = 0; place < 6; place++) {
    doorways_Point center = middle_of(19 - place / 2, DOOR_ROW + place % 2);
    set_out(&hall, add(&hall.crowd, center, RADIUS, SPEED), far_side(160));
  }

  // These very slow walkers block the street.
  for (int post = 0; post < 9; post++) {
    doorways_Point center = {20400 + post / 3 * 600, DOOR_ROW * CELL + 400 + post % 3 * 600};
    add(&hall.crowd, center, RADIUS, 1);
  }

  while (hall.steps < 600) step_and_remove_arrivals(&hall);
  printf("a blocked street: %d reports of stuck\n", hall.stuck);
  assert(hall.stuck >= 6);
  doorways_drop_Crowd(&hall.crowd);
}

static void a_long_line_outlasts_the_shutting_of_its_door(void) {
  Hall hall = open_street(160, 2, usual);
  int door = add_door(&hall.crowd, 160, DOOR_ROW);
  add_line(&hall, 160, 2, 300, RADIUS, 0);
  while (hall.steps < 1000) {
    if (hall.steps == 600) set_door(&hall.crowd, door, false);
    step_and_remove_arrivals(&hall);
    assert(hall.shut_out == (hall.steps < 601 ? 0 : 230) && hall.doors_shut == (hall.steps >= 613));
  }

  set_door(&hall.crowd, door, true);
  finish(&hall, "a long line at a door that shuts", 3488);
  assert(hall.steps == 3488 && hall.shut_out == 230 && hall.doors_shut == 1 && hall.stuck == 0);
}

int main(void) {
  setvbuf(stdout, NULL, _IOLBF, 0);
  a_jam_that_is_not_in_the_line_is_reported_on_time();
  nobody_in_any_moving_line_is_stuck();
  the_tail_of_a_long_line_waits();
  a_long_line_outlasts_the_shutting_of_its_door();
}
