// Drawn crowds queue for a door. It prints how long they took, and fails if anyone was passed by too
// many who asked later, or was reported as stuck.
#include "hall.h"

// Runs the hall until everyone has arrived. Returns the most by whom any of the first `count` was
// passed, among those of them who asked for a turn later.
static int most_passes(Hall *hall, int count, int limit) {
  int asked[MAX_WALKERS] = {0}, passes[MAX_WALKERS] = {0}, most = 0;
  while (hall->present > 0 && hall->steps < limit) {
    step_and_remove_arrivals(hall);
    doorways_PositionList positions = doorways_Crowd_positions(&hall->crowd);
    for (size_t i = 0; i < positions.size && positions.data[i].walker < count; i++) {
      doorways_Position at = positions.data[i];
      if (!asked[at.walker] && at.status != doorways_Status_walking) asked[at.walker] = hall->steps;
      if (!asked[at.walker] || at.center.x > DOOR_COLUMN * CELL) continue;
      for (int other = 0; other < hall->arrived; other++) {
        passes[at.walker] += asked[hall->arrivals[other]] > asked[at.walker];
      }

      if (passes[at.walker] > most) most = passes[at.walker];
    }

    doorways_drop_PositionList(&positions);
  }

  return most;
}

static void any_crowd_gets_through_roughly_in_order(void) {
  const int64_t quotas[] = {1, 8, 100, INT64_MAX};
  for (int draw = 0; draw < 8; draw++) {
    int width = between(1, 2), count = between(250, 400), opposite = draw < 4 ? 0 : between(1, 40);
    int slowest = between(70, 120), fastest = slowest + between(0, 40);
    doorways_Settings settings = {between(200 * width + 100, 800), quotas[draw % 4], between(100, 200)};
    Hall hall = open_hall(wall_with_door(width), settings);
    for (int place = 0; place < count + opposite; place++) {
      int column = place < count ? 26 - place / PER_COLUMN : 38 + (place - count) / PER_COLUMN;
      add_crosser(&hall, column, 1 + place % PER_COLUMN, between(slowest, fastest));
    }

    int passes = most_passes(&hall, count, 12000);
    printf("nobody was passed by more than %d, and ", passes);
    finish(&hall, "a drawn crowd", 12000);
    assert(passes <= 80 && hall.stuck == 0);
  }
}

int main(void) {
  setvbuf(stdout, NULL, _IOLBF, 0);
  any_crowd_gets_through_roughly_in_order();
}
