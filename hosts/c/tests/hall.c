// Large crowds cross a hall that has a wall down the middle. It prints how long they took, and
// fails if they were too slow or anyone was kept waiting unfairly.
#include "hall.h"

// Two crowds swap ends, with no report of stuck. Returns how many steps that took. `max_radius` is
// the least that makes them take turns at the door.
static int swap_ends(int door_width, int each, int quota, int speed, int limit) {
  doorways_Settings settings = usual;
  settings.max_radius = door_width == 1 ? RADIUS : 401;
  settings.admissions_per_turn = quota;
  Hall hall = open_hall(wall_with_door(door_width), settings);
  add_crowds(&hall, each, each, speed);
  finish(&hall, door_width == 1 ? "narrow door" : "wide door", limit);
  assert(hall.stuck == 0);
  return hall.steps;
}

static void a_crowd_with_nobody_opposite_flows_freely(void) {
  Hall hall = open_hall(wall_with_door(1), usual);
  add_crowds(&hall, 100, 0, SPEED);
  finish(&hall, "one way", 1750);
}

static void two_crowds_take_turns_briskly(void) {
  swap_ends(1, 100, 8, SPEED, 3900);
  swap_ends(2, 100, 8, SPEED, 3200);
}

static void a_wide_door_is_quicker_for_any_crowds(void) {
  for (int draw = 0; draw < 6; draw++) {
    int each = between(60, 120), quota = between(8, 16), speed = between(80, 150);
    int narrow = swap_ends(1, each, quota, speed, 6000);
    swap_ends(2, each, quota, speed, narrow * 9 / 10);
  }
}

static bool is_in_door(doorways_Point center) {
  return DOOR_COLUMN * CELL - RADIUS < center.x && center.x < (DOOR_COLUMN + 1) * CELL + RADIUS;
}

static void a_latecomer_waits_for_no_more_than_the_quota(void) {
  doorways_Settings settings = usual;
  settings.admissions_per_turn = 4;
  Hall hall = open_hall(wall_with_door(1), settings);
  add_throng(&hall, 200);
  while (hall.steps < 400) step_and_remove_arrivals(&hall);
  add_crosser(&hall, 36, 0, SPEED);

  bool has_entered[MAX_WALKERS] = {0};
  int entries = 0, stuck_before = hall.stuck;
  doorways_Status status = doorways_Status_walking;
  while (status != doorways_Status_admitted) {
    step_and_remove_arrivals(&hall);
    doorways_PositionList positions = doorways_Crowd_positions(&hall.crowd);
    status = positions.data[positions.size - 1].status;
    for (size_t i = 0; i < positions.size; i++) {
      doorways_Position at = positions.data[i];
      bool is_in = is_in_door(at.center);
      if (status == doorways_Status_waiting) entries += is_in && !has_entered[at.walker];
      has_entered[at.walker] = is_in || (status == doorways_Status_waiting && has_entered[at.walker]);
    }

    doorways_drop_PositionList(&positions);
    assert(hall.steps < 4000);
  }

  printf("%d entered while the latecomer waited\n", entries);
  assert(entries <= 4);
  finish(&hall, "latecomer", 4000);
  assert(hall.stuck == stuck_before);
}

static void commuters_all_keep_crossing_a_full_room(void) {
  Walls walls = {0};
  for (int row = 0; row < HEIGHT; row++) {
    for (int column = 28; column <= 34; column++) {
      bool is_in_room = 29 <= column && column <= 33 && 8 <= row && row <= 12;
      walls.cells[row][column] = row != DOOR_ROW && !is_in_room;
    }
  }

  Hall hall = open_hall(walls, usual);
  add_crowds(&hall, 50, 50, SPEED);
  int trips[MAX_WALKERS] = {0};
  while (hall.steps < 12000) {
    step(&hall);
    for (int at = 0; at < hall.arrived; at++) {
      // Those with even ids began in the west.
      int walker = hall.arrivals[at];
      send(&hall.crowd, walker, whole_column((walker + ++trips[walker]) % 2 == 0 ? WIDTH - 1 : 0));
    }
  }

  for (int walker = 0; walker < hall.walkers; walker++) assert(trips[walker] >= 4);
  doorways_drop_Crowd(&hall.crowd);
}

int main(void) {
  setvbuf(stdout, NULL, _IOLBF, 0);
  a_latecomer_waits_for_no_more_than_the_quota();
  a_crowd_with_nobody_opposite_flows_freely();
  commuters_all_keep_crossing_a_full_room();
  two_crowds_take_turns_briskly();
  a_wide_door_is_quicker_for_any_crowds();
}
