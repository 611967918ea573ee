// Steady traffic: 200 walkers run errands in a town whose alleys adjoin. It prints how long their
// trips took, and fails if anyone was on one for longer than the given number of steps.
#include "calls.h"

enum { SIDE = 64, WALKERS = 200, SHOPS = 12, STEPS = 15000 };

// Gives each line of cells the width of the street that it's part of, or 0 for a line of houses.
static void lay_streets(int widths[SIDE]) {
  for (int at = 0; at < SIDE; at += between(4, 8)) {
    int width = between(1, 4);
    if (width > SIDE - at) width = SIDE - at;
    for (int line = 0; line < width; line++) widths[at++] = width;
  }
}

static doorways_Area shops[SHOPS];

// The shops are on the streets that are wide enough to share.
static doorways_Crowd build_town(void) {
  int columns[SIDE] = {0}, rows[SIDE] = {0};
  lay_streets(columns);
  lay_streets(rows);

  static uint8_t walls[SIDE * SIDE];
  for (int at = 0; at < SIDE * SIDE; at++) walls[at] = !columns[at % SIDE] && !rows[at / SIDE];
  for (int shop = 0; shop < SHOPS;) {
    int column = between(0, SIDE - 1), row = between(0, SIDE - 1);
    if (columns[column] < 3 && rows[row] < 3) continue;
    shops[shop++] = one_cell(column, row);
  }

  doorways_Settings settings = {.max_radius = 500, .admissions_per_turn = 8, .patience = 300};
  return new_crowd(SIDE, SIDE, walls, settings);
}

// `age` is how many steps each walker's trip has taken so far, and 0 if it needs a new one.
typedef struct { int age[WALKERS]; int trips, stuck; } Tally;

static void on_event(void *context, const doorways_Event *event) {
  Tally *tally = context;
  assert(event->kind != doorways_EventKind_no_route);
  if (event->kind == doorways_EventKind_stuck) {
    tally->stuck++;
  } else {
    tally->trips++;
    tally->age[event->walker] = 0;
  }
}

// The arguments are the town's seed and the limit.
int main(int count, char **args) {
  assert(count == 3);
  dice = strtoull(args[1], NULL, 10);
  doorways_Crowd crowd = build_town();
  for (int added = 0; added < WALKERS;) {
    doorways_Point center;
    center.x = between(0, SIDE * CELL - 1);
    center.y = between(0, SIDE * CELL - 1);
    int radius = between(250, 500), speed = between(80, 140);
    added += try_add(&crowd, center, radius, speed) >= 0;
  }

  Tally tally = {0};
  int longest = 0;
  for (int step = 0; step < STEPS; step++) {
    for (int walker = 0; walker < WALKERS; walker++) {
      if (tally.age[walker] == 0) send(&crowd, walker, shops[between(0, SHOPS - 1)]);
      if (++tally.age[walker] > longest) longest = tally.age[walker];
    }

    doorways_Crowd_step(&crowd, on_event, &tally);
  }

  printf("town %s: %d trips, the longest of %d steps, and %d reports of stuck\n", args[1],
         tally.trips, longest, tally.stuck);
  doorways_drop_Crowd(&crowd);
  return longest > atoi(args[2]);
}
