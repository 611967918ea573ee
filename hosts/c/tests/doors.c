// Doors shut and open on large crowds. It prints how long they took, and fails if they were too
// slow, or if anyone entered a door that was closing.
#include "hall.h"

// The gaps are doors 0 and 1. `other_row` is -1 if there's only one.
static Hall crowds_at_doors(int row, int other_row) {
  Walls walls = wall_with_door(0);
  walls.cells[row][DOOR_COLUMN] = 0;
  if (other_row >= 0) walls.cells[other_row][DOOR_COLUMN] = 0;

  Hall hall = crowded_hall(walls, usual);
  add_door(&hall.crowd, DOOR_COLUMN, row);
  if (other_row >= 0) add_door(&hall.crowd, DOOR_COLUMN, other_row);
  return hall;
}

static bool is_in_gap(doorways_Point center, int row) {
  return llabs(center.x - DOOR_COLUMN * CELL - CELL / 2) < CELL / 2 + RADIUS &&
         llabs(center.y - row * CELL - CELL / 2) < CELL / 2 + RADIUS;
}

// Shuts a door, and steps until it's shut. Nobody may enter it meanwhile.
static void shut_within(Hall *hall, int door, int row, int limit) {
  bool has_left[MAX_WALKERS] = {0};
  set_door(&hall->crowd, door, false);
  for (int last = hall->steps + limit;; step_and_remove_arrivals(hall)) {
    bool has_shut = is_shut(&hall->crowd, door);
    doorways_PositionList positions = doorways_Crowd_positions(&hall->crowd);
    for (size_t i = 0; i < positions.size; i++) {
      doorways_Position at = positions.data[i];
      if (is_in_gap(at.center, row)) assert(!has_shut && !has_left[at.walker]);
      else has_left[at.walker] = true;
    }

    doorways_drop_PositionList(&positions);
    if (has_shut) return;
    assert(hall->steps < last);
  }
}

// Returns a bit for each crowd that has a walker with this status.
static int crowds_that_are(const Hall *hall, doorways_Status status) {
  int crowds = 0;
  doorways_PositionList positions = doorways_Crowd_positions(&hall->crowd);
  for (size_t i = 0; i < positions.size; i++) {
    if (positions.data[i].status == status) crowds |= 1 << positions.data[i].walker % 2;
  }

  doorways_drop_PositionList(&positions);
  return crowds;
}

static void crowds_go_round_a_door_that_shuts(void) {
  Hall hall = crowds_at_doors(7, 13);
  while (hall.steps < 600) step_and_remove_arrivals(&hall);
  shut_within(&hall, 0, 7, 200);
  finish(&hall, "one of two doors shut", 4000);
  assert(hall.shut_out == 0);
}

static void one_leaf_of_a_double_gate_takes_turns(int shut_after, int limit) {
  Hall hall = crowds_at_doors(10, 11);
  while (hall.steps < shut_after) {
    step_and_remove_arrivals(&hall);
    assert(crowds_that_are(&hall, doorways_Status_waiting) == 0);
  }

  shut_within(&hall, 1, 11, 200);
  while (hall.present > 0 && hall.steps < limit) {
    step_and_remove_arrivals(&hall);
    assert(crowds_that_are(&hall, doorways_Status_admitted) != 3);
  }

  finish(&hall, "one leaf shut", limit);
  assert(shut_after > 0 || hall.stuck == 0);
}

static void crowds_get_through_a_door_that_keeps_shutting(void) {
  Hall hall = crowds_at_doors(10, -1);
  while (hall.present > 0 && hall.steps < 7500) {
    if (hall.steps % 600 == 400) set_door(&hall.crowd, 0, false);
    if (hall.steps % 600 == 0) set_door(&hall.crowd, 0, true);
    step_and_remove_arrivals(&hall);
  }

  finish(&hall, "shut a third of the time", 7500);
}

// Below the hall there's a row of wall, and then a lane with a door in it.
static Hall hall_with_lane(void) {
  struct { Walls hall; uint8_t wall[WIDTH], lane[WIDTH]; } walls = {.hall = wall_with_door(1)};
  for (int column = 0; column < WIDTH; column++) walls.wall[column] = 1;
  Hall hall = {.crowd = new_crowd(WIDTH, HEIGHT + 2, &walls, usual)};
  add_door(&hall.crowd, 5, HEIGHT + 1);
  add_crowds(&hall, 100, 100, SPEED);
  return hall;
}

static void a_door_elsewhere_changes_nothing(void) {
  Hall calm = hall_with_lane(), busy = hall_with_lane();
  while (calm.present > 0 && calm.steps < 3900) {
    if (busy.steps % 5 == 0) set_door(&busy.crowd, 0, busy.steps % 10 != 0);
    step_and_remove_arrivals(&calm);
    step_and_remove_arrivals(&busy);
    assert(busy.present == calm.present && busy.stuck == calm.stuck && busy.shut_out == 0);
    expect_same(doorways_Crowd_positions(&calm.crowd), doorways_Crowd_positions(&busy.crowd));
  }

  finish(&calm, "door in the lane left alone", 3900);
  finish(&busy, "door in the lane kept moving", 3900);
}

int main(void) {
  setvbuf(stdout, NULL, _IOLBF, 0);
  crowds_go_round_a_door_that_shuts();
  one_leaf_of_a_double_gate_takes_turns(0, 3900);
  one_leaf_of_a_double_gate_takes_turns(600, 5000);
  crowds_get_through_a_door_that_keeps_shutting();
  a_door_elsewhere_changes_nothing();
}
