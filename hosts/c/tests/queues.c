// Large crowds queue for a door. It prints how long they took, and fails if they were too slow, if
// anyone was passed over, or if anyone in a moving queue was reported as stuck.
#include "hall.h"

static void a_crowd_leaves_by_one_door(void) {
  Hall hall = open_hall(wall_with_door(1), usual);
  add_throng(&hall, 500);
  finish(&hall, "all one way", 6500);
  assert(hall.stuck == 0);
}

// Each walker that arrives in the east is made up for by a new one in the west. `born` has the step
// when each was added, or -1 once it has arrived.
typedef struct { int born[MAX_WALKERS], owed, added, arrived, longest; } Stream;

static void step_stream(Hall *hall, Stream *stream) {
  step_and_remove_arrivals(hall);
  for (int at = 0; at < hall->arrived; at++) {
    int *born = &stream->born[hall->arrivals[at]];
    if (hall->steps - *born > stream->longest) stream->longest = hall->steps - *born;
    *born = -1;
    stream->arrived++;
    stream->owed++;
  }

  for (; stream->owed > 0; stream->owed--, stream->added++) {
    int walker = try_add(&hall->crowd, middle_of(0, 1 + stream->added % PER_COLUMN), RADIUS, SPEED);
    if (walker < 0) return;
    set_out(hall, walker, whole_column(WIDTH - 1));
    stream->born[walker] = hall->steps;
  }
}

// Runs a stream until step `limit`, and then frees the hall. Trips that aren't over count too.
static Stream run_stream(Hall *hall, int limit) {
  Stream stream = {0};
  while (hall->steps < limit) step_stream(hall, &stream);
  for (int walker = 0; walker < hall->walkers; walker++) {
    int born = stream.born[walker];
    if (born >= 0 && limit - born > stream.longest) stream.longest = limit - born;
  }

  printf("stream: %d arrived in %d steps, the longest trip took %d, with %d reports of stuck\n",
         stream.arrived, limit, stream.longest, hall->stuck);
  doorways_drop_Crowd(&hall->crowd);
  return stream;
}

static void a_steady_stream_passes_nobody_over(void) {
  Hall hall = open_hall(wall_with_door(1), usual);
  add_throng(&hall, 200);
  Stream stream = run_stream(&hall, 20000);
  assert(stream.arrived >= 1700 && stream.longest <= 8000 && hall.stuck == 0);
}

// The pen is four very slow walkers against the wall. Each is put back when it has been pushed. The
// walker in it sets out after `delay` steps, by when there's a line.
static void a_walker_that_is_penned_beside_a_busy_door_is_reported(int delay) {
  const doorways_Point posts[] = {{31700, 7380}, {31160, 7690}, {31160, 8310}, {31700, 8620}};
  Hall hall = open_hall(wall_with_door(1), usual);
  add_throng(&hall, 500);
  int pen[4], penned = add(&hall.crowd, (doorways_Point){31700, 8000}, RADIUS, SPEED);
  for (int post = 0; post < 4; post++) pen[post] = add(&hall.crowd, posts[post], RADIUS, 1);
  while (hall.steps < 2500 && hall.stuck == 0) {
    if (hall.steps == delay) send(&hall.crowd, penned, whole_column(WIDTH - 1));
    step_and_remove_arrivals(&hall);
    doorways_PositionList positions = doorways_Crowd_positions(&hall.crowd);
    for (size_t i = positions.size - 4; i < positions.size; i++) {
      doorways_Position at = positions.data[i];
      int post = 0;
      while (pen[post] != at.walker) post++;
      expect_ok(doorways_Crowd_remove(&hall.crowd, at.walker));
      pen[post] = try_add(&hall.crowd, posts[post], RADIUS, 1);
      if (pen[post] < 0) pen[post] = try_add(&hall.crowd, at.center, RADIUS, 1);
    }

    doorways_drop_PositionList(&positions);
  }

  printf("the first report was in step %d, with %d still to go through\n", hall.steps, hall.present);
  assert(hall.stuck == 1 && hall.last_stuck == penned && hall.present > 200);
  doorways_drop_Crowd(&hall.crowd);
}

int main(void) {
  setvbuf(stdout, NULL, _IOLBF, 0);
  a_walker_that_is_penned_beside_a_busy_door_is_reported(0);
  a_walker_that_is_penned_beside_a_busy_door_is_reported(30);
  a_crowd_leaves_by_one_door();
  a_steady_stream_passes_nobody_over();
}
