// Steady traffic: 200 walkers run errands in a town whose alleys adjoin. It prints how long their
// trips took, and fails if anyone was on one for longer than the given number of steps.
#include "doorways.h"
#include <stdio.h>
#include <stdlib.h>

enum { SIDE = 64, WALKERS = 200, SHOPS = 12, STEPS = 15000, CELL = doorways_cell_size };

static uint64_t dice;

static int between(int low, int high) {
  dice = dice * 6364136223846793005u + 1442695040888963407u;
  return low + (int)((dice >> 33) % (uint64_t)(high - low + 1));
}

static void check(bool is_ok, const char *action) {
  if (is_ok) return;
  fprintf(stderr, "couldn't %s\n", action);
  exit(1);
}

// Gives each line of cells the width of the street that it's part of, or 0 for a line of houses.
static void lay_streets(int widths[SIDE]) {
  for (int at = 0; at < SIDE; at += between(4, 8)) {
    int width = between(1, 4);
    if (width > SIDE - at) width = SIDE - at;
    for (int line = 0; line < width; line++) widths[at++] = width;
  }
}

static doorways_Area shops[SHOPS];

// The shops are on the streets that are wide enough to share.
static doorways_CrowdOrProblem build_town(void) {
  int columns[SIDE] = {0}, rows[SIDE] = {0};
  lay_streets(columns);
  lay_streets(rows);

  static uint8_t walls[SIDE * SIDE];
  for (int at = 0; at < SIDE * SIDE; at++) walls[at] = !columns[at % SIDE] && !rows[at / SIDE];
  for (int shop = 0; shop < SHOPS;) {
    int column = between(0, SIDE - 1), row = between(0, SIDE - 1);
    if (columns[column] < 3 && rows[row] < 3) continue;
    shops[shop++] = (doorways_Area){.column = column, .row = row, .width = 1, .height = 1};
  }

  doorways_Settings settings = {.max_radius = 500, .admissions_per_turn = 8, .patience = 300};
  return doorways_Crowd_new(SIDE, SIDE, (doorways_Bytes){walls, sizeof walls}, &settings);
}

// `age` is how many steps each walker's trip has taken so far, and 0 if it needs a new one.
typedef struct { int age[WALKERS]; int trips, stuck; } Tally;

static void on_event(void *context, const doorways_Event *event) {
  Tally *tally = context;
  check(event->kind != doorways_EventKind_no_route, "find a route");
  if (event->kind == doorways_EventKind_stuck) {
    tally->stuck++;
  } else {
    tally->trips++;
    tally->age[event->walker] = 0;
  }
}

int main(int count, char **args) {
  check(count == 3, "run without a seed and a limit");
  dice = strtoull(args[1], NULL, 10);
  doorways_CrowdOrProblem made = build_town();
  check(made.kind == doorways_CrowdOrProblem_ok, "make the crowd");

  doorways_Crowd *crowd = &made.ok;
  for (int added = 0; added < WALKERS;) {
    doorways_Point center;
    center.x = between(0, SIDE * CELL - 1);
    center.y = between(0, SIDE * CELL - 1);
    int radius = between(250, 500), speed = between(80, 140);
    added += doorways_Crowd_add(crowd, &center, radius, speed).kind == doorways_IntOrProblem_ok;
  }

  Tally tally = {0};
  int longest = 0;
  for (int step = 0; step < STEPS; step++) {
    for (int walker = 0; walker < WALKERS; walker++) {
      if (tally.age[walker] == 0) {
        doorways_Area *shop = &shops[between(0, SHOPS - 1)];
        check(doorways_Crowd_send(crowd, walker, shop).kind == doorways_NothingOrProblem_ok, "send");
      }

      if (++tally.age[walker] > longest) longest = tally.age[walker];
    }

    doorways_Crowd_step(crowd, on_event, &tally);
  }

  printf("town %s: %d trips, the longest of %d steps, and %d reports of stuck\n", args[1],
         tally.trips, longest, tally.stuck);
  doorways_drop_Crowd(crowd);
  return longest > atoi(args[2]);
}
