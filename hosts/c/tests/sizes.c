// Large crowds change their sizes and speeds as they take turns at a door. It prints how long they
// took, and fails if they were too slow, or if a call cost anyone a turn.
#include "hall.h"

// No call may move anyone, or change a status.
static void set_all_speeds(Hall *hall, int speed) {
  doorways_PositionList before = doorways_Crowd_positions(&hall->crowd);
  for (size_t i = 0; i < before.size; i++) {
    expect_ok(doorways_Crowd_resize(&hall->crowd, before.data[i].walker, RADIUS, speed));
  }

  expect_same(before, doorways_Crowd_positions(&hall->crowd));
}

static void the_same_size_and_speed_change_nothing(void) {
  Hall calm = crowded_hall(wall_with_door(1), usual), busy = crowded_hall(wall_with_door(1), usual);
  while (calm.present > 0 && calm.steps < 3900) {
    set_all_speeds(&busy, SPEED);
    step_and_remove_arrivals(&calm);
    step_and_remove_arrivals(&busy);
    assert(busy.stuck == calm.stuck && busy.shut_out == calm.shut_out);
    expect_same(doorways_Crowd_positions(&calm.crowd), doorways_Crowd_positions(&busy.crowd));
  }

  finish(&calm, "left alone", 3900);
  finish(&busy, "given what they had", 3900);
}

static void crowds_get_through_as_their_speeds_change(void) {
  Hall hall = crowded_hall(wall_with_door(1), usual);
  while (hall.present > 0 && hall.steps < 4300) {
    step_and_remove_arrivals(&hall);
    if (hall.steps % 10 == 0) set_all_speeds(&hall, hall.steps % 20 == 10 ? 80 : 120);
  }

  finish(&hall, "slow and fast by turns", 4300);
}

// Every 50 steps, each walker has a chance to take up a cart if there's room, or to set it down.
static void crowds_get_through_as_they_take_up_carts(void) {
  doorways_Settings settings = usual;
  settings.max_radius = 2 * RADIUS;
  Hall hall = crowded_hall(wall_with_door(2), settings);
  int carts = 0;
  while (hall.present > 0 && hall.steps < 6000) {
    step_and_remove_arrivals(&hall);
    for (int walker = hall.steps % 50; walker < hall.walkers; walker += 50) {
      bool is_cart = (hall.steps / 50 + walker) % 3 == 0;
      doorways_NothingOrProblem result = doorways_Crowd_resize(&hall.crowd, walker, RADIUS << is_cart, SPEED);
      carts += is_cart && result.kind == doorways_NothingOrProblem_ok;
    }
  }

  assert(carts > 1000);
  finish(&hall, "with and without carts", 6000);
}

// The smallest walker becomes the largest and fastest, and then crosses the floor.
static void the_largest_walker_crosses_the_largest_floor(void) {
  enum { SIDE = doorways_max_side, LARGEST = doorways_radius_limit };
  uint8_t *cells = open_cells(SIDE, SIDE);
  doorways_Settings settings = usual;
  settings.max_radius = LARGEST;
  Hall hall = {.crowd = new_crowd(SIDE, SIDE, cells, settings)};
  free(cells);

  set_out(&hall, add(&hall.crowd, (doorways_Point){LARGEST, LARGEST}, 1, 1), whole_column(SIDE - 1));
  expect_ok(doorways_Crowd_resize(&hall.crowd, 0, LARGEST, LARGEST));
  finish(&hall, "largest", 1100);
}

int main(void) {
  setvbuf(stdout, NULL, _IOLBF, 0);
  the_same_size_and_speed_change_nothing();
  crowds_get_through_as_their_speeds_change();
  crowds_get_through_as_they_take_up_carts();
  the_largest_walker_crosses_the_largest_floor();
}
