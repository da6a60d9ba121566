// Takes a long pipeline from its first sample to acceptance, with one weld in twenty rejected.
// An audit then finds a defect in one weld in a thousand, and the pipeline is accepted again.
// Some of the welds that the audit calls for can't be reached by then, and are replaced.
// The arguments are the number of welds and the size of a lot. With a third, `carry`, it runs a
// season of tie-ins instead.
#include <stdio.h>
#include <stdlib.h>
#include <string.h>
#include <time.h>
#include "welds.h"

enum { WELDERS = 40 };

static void expect(bool is_true, const char *what) {
  if (is_true) return;
  printf("FAILED: %s\n", what);
  exit(1);
}

static welds_Text name_of(char letter, size_t number) {
  char name[32];
  size_t size = (size_t)snprintf(name, sizeof name, "%c%zu", letter, number);
  return (welds_Text){strdup(name), size, 0};
}

static void lap(const char *what) {
  static clock_t last;
  printf("%s: %.2f s\n", what, (double)(clock() - last) / CLOCKS_PER_SEC);
  last = clock();
}

// Each weld is shared by two welders, one on each side of the pipe.
static void add_lot(welds_Plan *plan, size_t number, size_t size) {
  static welds_Quota quotas[] = {
    {.scope = welds_Scope_welder, .examine = 1, .out_of = 20},
    {.scope = welds_Scope_lot, .examine = 1, .out_of = 10},
  };
  static welds_Step steps[] = {
    {.scope = welds_Scope_welder, .extent = {.kind = welds_Extent_more, .more = 2}},
    {.scope = welds_Scope_lot, .extent = {.kind = welds_Extent_more, .more = 2}},
  };

  welds_Work welders[WELDERS];
  for (size_t at = 0; at < WELDERS; at++) {
    welders[at] = (welds_Work){name_of('S', at), {calloc(size, sizeof(welds_Text)), 0, 0}};
  }

  welds_Lot lot = {
    .name = name_of('L', number),
    .welds = {calloc(size, sizeof(welds_Text)), size, 0},
    .welders = {welders, WELDERS, 0},
    .rules = {.quotas = {quotas, 2, 0}, .steps = {steps, 2, 0}},
  };
  for (size_t at = 0; at < size; at++) {
    lot.welds.data[at] = name_of('W', number * size + at);
    for (size_t side = 0; side < 2; side++) {
      welds_TextList *work = &welders[(at + side) % WELDERS].welds;
      work->data[work->size++] = lot.welds.data[at];
    }
  }

  expect(welds_Plan_add_lot(plan, &lot).kind == welds_NothingOrBadLot_ok, "a lot is added");
  for (size_t at = 0; at < WELDERS; at++) free(welders[at].welds.data);
}

// Returns the number of results.
static size_t examine_all(welds_Plan *plan) {
  size_t results = 0;
  for (bool is_done = false; !is_done;) {
    welds_ExaminationList owed = welds_Plan_outstanding(plan);
    for (size_t at = 0; at < owed.size; at++) {
      welds_Examination next = owed.data[at];
      welds_Verdict verdict = ++results % 20 == 0 ? welds_Verdict_rejected : welds_Verdict_passed;
      welds_Str weld = {next.weld.data, next.weld.size};
      expect(welds_Plan_record(plan, weld, (uint32_t)next.attempt, verdict).kind == welds_NothingOrBadResult_ok,
        "a result is recorded");
    }
    is_done = owed.size == 0;
    welds_drop_ExaminationList(&owed);
  }
  return results;
}

// Replaces one in twenty of the welds that await their original examination. Returns how many.
static size_t replace_some(welds_Plan *plan) {
  size_t replaced = 0, seen = 0;
  welds_ExaminationList owed = welds_Plan_outstanding(plan);
  for (size_t at = 0; at < owed.size; at++) {
    if (owed.data[at].attempt > 0 || ++seen % 20 != 0) continue;
    welds_Str weld = {owed.data[at].weld.data, owed.data[at].weld.size};
    welds_NothingOrBadReplacement answer = welds_Plan_replace(plan, weld);
    if (answer.kind == welds_NothingOrBadReplacement_ok) replaced++;
    else expect(answer.failed.kind == welds_BadReplacement_no_stand_in, "only a spent group has no stand-in");
  }
  welds_drop_ExaminationList(&owed);
  return replaced;
}

// A day's work by one welder, who stays for a hundredth of the season and so leaves debts behind.
static void add_tie_in(welds_Plan *plan, size_t number, size_t size, size_t stint) {
  static welds_Quota quota = {.scope = welds_Scope_welder, .examine = 1, .out_of = 10};
  static welds_Step step = {.scope = welds_Scope_welder, .extent = {.kind = welds_Extent_more, .more = 2}, .carries = true};

  welds_TextList welds = {calloc(size, sizeof(welds_Text)), size, 0};
  for (size_t at = 0; at < size; at++) welds.data[at] = name_of('W', number * size + at);
  welds_Work work = {name_of('S', stint * WELDERS + number % WELDERS), welds};
  welds_Lot lot = {
    .name = name_of('L', number),
    .welds = welds,
    .welders = {&work, 1, 0},
    .rules = {.quotas = {&quota, 1, 0}, .steps = {&step, 1, 0}},
  };
  expect(welds_Plan_add_lot(plan, &lot).kind == welds_NothingOrBadLot_ok, "a lot is added");
  free(welds.data);
}

static void run_tie_ins(size_t lots, size_t lot_size) {
  welds_Plan plan;
  welds_Plan_new(7, &plan);
  for (size_t at = 0; at < lots; at++) {
    add_tie_in(&plan, at, lot_size, at * 100 / lots);
    if ((at + 1) % (lots / 250) == 0) examine_all(&plan);
  }

  welds_DebtList debts = welds_Plan_debts(&plan);
  expect(debts.size > 0, "some debts are left");
  expect(welds_Plan_accepted_lots(&plan).size == lots, "they hold no lot");
  printf("%zu debts, ", debts.size);
  lap("the season");

  for (size_t at = 0; at < debts.size; at++) {
    welds_Str weld = {debts.data[at].rejected.data, debts.data[at].rejected.size};
    expect(welds_Plan_look_back(&plan, weld).kind == welds_NothingOrBadLookBack_ok, "a look back is taken");
  }
  expect(welds_Plan_debts(&plan).size < debts.size, "the look backs pay debts");
  expect(welds_Plan_accepted_lots(&plan).size < lots, "their welds hold earlier lots");
  lap("looking back");
}

int main(int count, char **args) {
  expect(count == 3 || (count == 4 && strcmp(args[3], "carry") == 0), "the arguments are right");
  size_t lot_size = strtoul(args[2], NULL, 10), lots = strtoul(args[1], NULL, 10) / lot_size;
  if (count == 4) {
    run_tie_ins(lots, lot_size);
    return 0;
  }

  welds_Plan plan;
  welds_Plan_new(7, &plan);
  for (size_t at = 0; at < lots; at++) add_lot(&plan, at, lot_size);
  lap("adding the lots");

  printf("%zu results, ", examine_all(&plan));
  lap("recording");

  welds_U8List saved = welds_Plan_save(&plan);
  welds_PlanOrBadSave resumed = welds_Plan_resume((welds_Bytes){saved.data, saved.size});
  expect(resumed.kind == welds_PlanOrBadSave_ok, "the plan resumes");
  printf("%zu bytes, ", saved.size);
  lap("saving and resuming");

  expect(welds_Plan_accepted_lots(&resumed.ok).size == lots, "every lot is accepted");
  expect(welds_Plan_choices(&resumed.ok).size > lots * lot_size / 10, "the sample grew past its tenth");
  lap("reporting");

  // Some of these have passed, and most were never chosen.
  for (size_t at = 0; at < lots * lot_size; at += 1000) {
    welds_Text weld = name_of('W', at);
    welds_NothingOrBadFinding found = welds_Plan_record_finding(&plan, (welds_Str){weld.data, weld.size}, 0);
    expect(found.kind == welds_NothingOrBadFinding_ok, "a finding is taken");
  }
  expect(welds_Plan_accepted_lots(&plan).size < lots, "the findings hold their lots");
  lap("findings");

  size_t replaced = replace_some(&plan);
  expect(replaced > 0, "some welds are replaced");
  printf("%zu welds, ", replaced);
  lap("replacing");

  printf("%zu results, ", examine_all(&plan));
  expect(welds_Plan_accepted_lots(&plan).size == lots, "every lot is accepted again");
  lap("recording after the findings");
}
