// Large crowds change their sizes and speeds as they take turns at a door. It prints how long they
// took, and fails if they were too slow, or if a call cost anyone a turn.
#include "hall.h"
#include <stdlib.h>

static Hall crowded_hall(int door_width, int max_radius) {
  doorways_Settings settings = usual;
  settings.max_radius = max_radius;
  Hall hall = open_hall(wall_with_door(door_width), settings);
  add_crowds(&hall, 100, 100, SPEED);
  return hall;
}

// Frees both lists.
static void expect_same(doorways_PositionList expected, doorways_PositionList found) {
  assert(found.size == expected.size);
  for (size_t i = 0; i < expected.size; i++) {
    doorways_Position one = expected.data[i], other = found.data[i];
    assert(one.walker == other.walker && one.status == other.status);
    assert(one.center.x == other.center.x && one.center.y == other.center.y);
  }

  doorways_drop_PositionList(&expected);
  doorways_drop_PositionList(&found);
}

// No call may move anyone, or change a status.
static void set_all_speeds(Hall *hall, int speed) {
  doorways_PositionList before = doorways_Crowd_positions(&hall->crowd);
  for (size_t i = 0; i < before.size; i++) {
    doorways_NothingOrProblem result = doorways_Crowd_resize(&hall->crowd, before.data[i].walker, RADIUS, speed);
    assert(result.kind == doorways_NothingOrProblem_ok);
  }

  expect_same(before, doorways_Crowd_positions(&hall->crowd));
}

static void the_same_size_and_speed_change_nothing(void) {
  Hall calm = crowded_hall(1, RADIUS), busy = crowded_hall(1, RADIUS);
  while (calm.present > 0 && calm.steps < 3900) {
    set_all_speeds(&busy, SPEED);
    step_and_remove_arrivals(&calm);
    step_and_remove_arrivals(&busy);
    assert(busy.stuck == calm.stuck && busy.shut_out == calm.shut_out);
    expect_same(doorways_Crowd_positions(&calm.crowd), doorways_Crowd_positions(&busy.crowd));
  }

  finish(&calm, "left alone", 3900);
  finish(&busy, "given what they had", 3900);
}

static void crowds_get_through_as_their_speeds_change(void) {
  Hall hall = crowded_hall(1, RADIUS);
  while (hall.present > 0 && hall.steps < 4300) {
    step_and_remove_arrivals(&hall);
    if (hall.steps % 10 == 0) set_all_speeds(&hall, hall.steps % 20 == 10 ? 80 : 120);
  }

  finish(&hall, "slow and fast by turns", 4300);
}

// Every 50 steps, each walker has a chance to take up a cart if there's room, or to set it down.
static void crowds_get_through_as_they_take_up_carts(void) {
  Hall hall = crowded_hall(2, 2 * RADIUS);
  int carts = 0;
  while (hall.present > 0 && hall.steps < 6000) {
    step_and_remove_arrivals(&hall);
    for (int walker = hall.steps % 50; walker < hall.walkers; walker += 50) {
      bool is_cart = (hall.steps / 50 + walker) % 3 == 0;
      doorways_NothingOrProblem result = doorways_Crowd_resize(&hall.crowd, walker, RADIUS << is_cart, SPEED);
      carts += is_cart && result.kind == doorways_NothingOrProblem_ok;
    }
  }

  assert(carts > 1000);
  finish(&hall, "with and without carts", 6000);
}

// The smallest walker becomes the largest and fastest, and then crosses the floor.
static void the_largest_walker_crosses_the_largest_floor(void) {
  enum { SIDE = doorways_max_side, LARGEST = doorways_radius_limit };
  uint8_t *cells = calloc(SIDE, SIDE);
  assert(cells);
  doorways_Settings settings = usual;
  settings.max_radius = LARGEST;
  doorways_CrowdOrProblem made = doorways_Crowd_new(SIDE, SIDE, (doorways_Bytes){cells, SIDE * SIDE}, &settings);
  assert(made.kind == doorways_CrowdOrProblem_ok);
  free(cells);

  Hall hall = {.crowd = made.ok, .walkers = 1, .present = 1};
  doorways_Point center = {LARGEST, LARGEST};
  assert(doorways_Crowd_add(&hall.crowd, &center, 1, 1).kind == doorways_IntOrProblem_ok);
  send_to_column(&hall, 0, SIDE - 1);
  assert(doorways_Crowd_resize(&hall.crowd, 0, LARGEST, LARGEST).kind == doorways_NothingOrProblem_ok);
  finish(&hall, "largest", 1100);
}

int main(void) {
  setvbuf(stdout, NULL, _IOLBF, 0);
  the_same_size_and_speed_change_nothing();
  crowds_get_through_as_their_speeds_change();
  crowds_get_through_as_they_take_up_carts();
  the_largest_walker_crosses_the_largest_floor();
}
