// Calls each export as a C program would, and frees all that it's given.
#include <stdio.h>
#include <stdlib.h>
#include <string.h>
#include "welds.h"

#define TEXT(literal) {literal, sizeof literal - 1, 0}
#define LIST(array) {array, sizeof array / sizeof *array, 0}
#define EXPECT(condition)                                        \
  do {                                                           \
    if (!(condition)) {                                          \
      printf("FAILED at line %d: %s\n", __LINE__, #condition);   \
      exit(1);                                                   \
    }                                                            \
  } while (0)

// Seed 7 draws these in the order W6, W5, W4, W2, W3, W1.
static welds_Text all_welds[] = {TEXT("W1"), TEXT("W2"), TEXT("W3"), TEXT("W4"), TEXT("W5"), TEXT("W6")};
static welds_Text anns_welds[] = {TEXT("W1"), TEXT("W2"), TEXT("W6")};
static welds_Text bos_welds[] = {TEXT("W3"), TEXT("W4"), TEXT("W5")};
static welds_Work welders[] = {
  {.name = TEXT("Ann"), .welds = LIST(anns_welds)},
  {.name = TEXT("Bo"), .welds = LIST(bos_welds)},
};
static welds_Quota quotas[] = {{.scope = welds_Scope_lot, .examine = 1, .out_of = 10}};
static welds_Step steps[] = {{.scope = welds_Scope_welder, .extent = {.kind = welds_Extent_more, .more = 1}}};
static const welds_Lot lot = {
  .name = TEXT("L"),
  .welds = LIST(all_welds),
  .welders = LIST(welders),
  .rules = {.quotas = LIST(quotas), .steps = LIST(steps)},
};

static bool is(welds_Text text, const char *expected) {
  return text.size == strlen(expected) && memcmp(text.data, expected, text.size) == 0;
}

static bool records(welds_Plan *plan, const char *weld, uint32_t attempt, welds_Verdict verdict) {
  return welds_Plan_record(plan, (welds_Str){weld, strlen(weld)}, attempt, verdict).kind == welds_NothingOrBadResult_ok;
}

static bool is_accepted(const welds_Plan *plan) {
  welds_TextList accepted = welds_Plan_accepted_lots(plan);
  bool answer = accepted.size == 1 && is(accepted.data[0], "L");
  welds_drop_TextList(&accepted);
  return answer;
}

static void test_a_rejection_is_followed_up_after_a_restart(void) {
  welds_Plan first;
  welds_Plan_new(7, &first);
  EXPECT(welds_Plan_add_lot(&first, &lot).kind == welds_NothingOrBadLot_ok);
  EXPECT(records(&first, "W6", 0, welds_Verdict_rejected));
  welds_U8List saved = welds_Plan_save(&first);
  welds_drop_Plan(&first);

  welds_PlanOrBadSave resumed = welds_Plan_resume((welds_Bytes){saved.data, saved.size});
  welds_drop_U8List(&saved);
  EXPECT(resumed.kind == welds_PlanOrBadSave_ok);
  welds_Plan *plan = &resumed.ok;

  welds_ExaminationList owed = welds_Plan_outstanding(plan);
  EXPECT(owed.size == 2);
  EXPECT(is(owed.data[0].weld, "W6") && owed.data[0].attempt == 1);
  EXPECT(is(owed.data[1].weld, "W2") && owed.data[1].attempt == 0);
  welds_drop_ExaminationList(&owed);

  EXPECT(records(plan, "W2", 0, welds_Verdict_passed) && !is_accepted(plan));
  EXPECT(records(plan, "W6", 1, welds_Verdict_passed) && is_accepted(plan));

  welds_ChoiceList choices = welds_Plan_choices(plan);
  EXPECT(choices.size == 2);
  welds_Choice rejected = choices.data[0], extra = choices.data[1];
  EXPECT(!rejected.reason.escalation.is_some && rejected.reason.scope == welds_Scope_lot);
  EXPECT(rejected.verdicts.size == 2 && rejected.verdicts.data[0] == welds_Outcome_rejected);
  EXPECT(extra.reason.escalation.is_some && is(extra.reason.escalation.value.rejected, "W6"));
  EXPECT(extra.reason.scope == welds_Scope_welder && is(extra.reason.group, "Ann"));
  welds_drop_ChoiceList(&choices);
  welds_drop_Plan(plan);
}

static void test_the_choices_show_each_kind_of_finding(void) {
  welds_Plan plan;
  welds_Plan_new(7, &plan);
  EXPECT(welds_Plan_add_lot(&plan, &lot).kind == welds_NothingOrBadLot_ok);
  EXPECT(records(&plan, "W6", 0, welds_Verdict_passed) && is_accepted(&plan));
  EXPECT(welds_Plan_record_finding(&plan, (welds_Str){"W6", 2}, 0).kind == welds_NothingOrBadFinding_ok);
  EXPECT(!is_accepted(&plan));
  EXPECT(welds_Plan_record_finding(&plan, (welds_Str){"W3", 2}, 0).kind == welds_NothingOrBadFinding_ok);

  welds_ChoiceList choices = welds_Plan_choices(&plan);
  EXPECT(choices.size == 4);
  welds_Choice overruled = choices.data[0], found = choices.data[2];
  EXPECT(!overruled.is_found && is(overruled.reason.lot, "L"));
  EXPECT(overruled.verdicts.size == 1 && overruled.verdicts.data[0] == welds_Outcome_overruled);
  EXPECT(found.is_found && is(found.weld, "W3") && found.reason.lot.size == 0);
  EXPECT(found.verdicts.size == 1 && found.verdicts.data[0] == welds_Outcome_rejected);
  welds_drop_ChoiceList(&choices);
  welds_drop_Plan(&plan);
}

static void test_a_debt_is_listed_until_a_look_back_pays_it(void) {
  welds_Text one_weld[] = {TEXT("W7")};
  welds_Work ann[] = {{.name = TEXT("Ann"), .welds = LIST(one_weld)}};
  welds_Step marked[] = {{.scope = welds_Scope_welder, .extent = steps[0].extent, .carries = true}};
  welds_Lot tie_in = {
    .name = TEXT("T"),
    .welds = LIST(one_weld),
    .welders = LIST(ann),
    .rules = {.quotas = LIST(quotas), .steps = LIST(marked)},
  };

  welds_Plan plan;
  welds_Plan_new(7, &plan);
  EXPECT(welds_Plan_add_lot(&plan, &lot).kind == welds_NothingOrBadLot_ok);
  EXPECT(welds_Plan_add_lot(&plan, &tie_in).kind == welds_NothingOrBadLot_ok);
  EXPECT(records(&plan, "W7", 0, welds_Verdict_rejected));

  welds_DebtList debts = welds_Plan_debts(&plan);
  EXPECT(debts.size == 1);
  welds_Debt debt = debts.data[0];
  EXPECT(debt.size == 1 && is(debt.lot, "T") && debt.scope == welds_Scope_welder && is(debt.group, "Ann"));
  EXPECT(debt.step == 0 && is(debt.rejected, "W7") && debt.asked == 1);
  welds_drop_DebtList(&debts);

  EXPECT(welds_Plan_look_back(&plan, (welds_Str){"W7", 2}).kind == welds_NothingOrBadLookBack_ok);
  debts = welds_Plan_debts(&plan);
  EXPECT(debts.size == 0);
  welds_drop_DebtList(&debts);

  welds_ChoiceList choices = welds_Plan_choices(&plan);
  EXPECT(choices.size == 3 && is(choices.data[2].weld, "W2") && is(choices.data[2].reason.lot, "L"));
  welds_TextOrNone owing = choices.data[2].reason.escalation.value.carried_from;
  EXPECT(owing.is_some && is(owing.value, "T"));
  welds_drop_ChoiceList(&choices);
  welds_drop_Plan(&plan);
}

static void test_the_choices_show_an_unreachable_weld_and_its_stand_in(void) {
  welds_Plan plan;
  welds_Plan_new(7, &plan);
  EXPECT(welds_Plan_add_lot(&plan, &lot).kind == welds_NothingOrBadLot_ok);
  EXPECT(welds_Plan_replace(&plan, (welds_Str){"W6", 2}).kind == welds_NothingOrBadReplacement_ok);
  EXPECT(!records(&plan, "W6", 0, welds_Verdict_passed) && !is_accepted(&plan));
  EXPECT(records(&plan, "W5", 0, welds_Verdict_passed) && is_accepted(&plan));

  welds_ChoiceList choices = welds_Plan_choices(&plan);
  EXPECT(choices.size == 2);
  welds_Choice replaced = choices.data[0], stand_in = choices.data[1];
  EXPECT(replaced.is_unreachable && !replaced.in_place_of.is_some && replaced.verdicts.size == 0);
  EXPECT(!stand_in.is_unreachable && stand_in.in_place_of.is_some && is(stand_in.in_place_of.value, "W6"));
  welds_drop_ChoiceList(&choices);
  welds_drop_Plan(&plan);
}

static void expect_message(welds_Text message, const char *expected) {
  EXPECT(is(message, expected));
  welds_drop_Text(&message);
}

static void test_each_refusal_has_a_message(void) {
  welds_Plan plan;
  welds_Plan_new(7, &plan);

  welds_Lot without_bo = lot;
  without_bo.welders.size = 1;
  welds_NothingOrBadLot added = welds_Plan_add_lot(&plan, &without_bo);
  EXPECT(added.kind == welds_NothingOrBadLot_failed && added.failed.kind == welds_BadLot_no_welder);
  expect_message(welds_lot_problem(&added.failed), "weld W3 isn't listed under any welder");
  welds_drop_BadLot(&added.failed);

  added = welds_Plan_add_lot(&plan, &(welds_Lot){0});
  EXPECT(added.kind == welds_NothingOrBadLot_failed);
  expect_message(welds_lot_problem(&added.failed), "there are no quotas");

  welds_Work unnamed[] = {{.welds = LIST(all_welds)}};
  welds_Lot with_blank = lot;
  with_blank.procedures = (welds_WorkList)LIST(unnamed);
  added = welds_Plan_add_lot(&plan, &with_blank);
  EXPECT(added.kind == welds_NothingOrBadLot_failed && added.failed.kind == welds_BadLot_empty_name);
  EXPECT(added.failed.empty_name == welds_NameKind_procedure);
  expect_message(welds_lot_problem(&added.failed), "the name of a procedure is empty");

  welds_NothingOrBadResult recorded = welds_Plan_record(&plan, (welds_Str){"W6", 2}, 0, welds_Verdict_passed);
  EXPECT(recorded.kind == welds_NothingOrBadResult_failed);
  expect_message(welds_result_problem(&recorded.failed), "that weld wasn't chosen");

  welds_NothingOrBadFinding found = welds_Plan_record_finding(&plan, (welds_Str){"W6", 2}, 0);
  EXPECT(found.kind == welds_NothingOrBadFinding_failed);
  expect_message(welds_finding_problem(found.failed), "that weld isn't in any lot");

  welds_NothingOrBadLookBack looked = welds_Plan_look_back(&plan, (welds_Str){"W6", 2});
  EXPECT(looked.kind == welds_NothingOrBadLookBack_failed);
  expect_message(welds_look_back_problem(looked.failed), "that weld's attempt 0 doesn't stand rejected");

  welds_NothingOrBadReplacement replaced = welds_Plan_replace(&plan, (welds_Str){"W6", 2});
  EXPECT(replaced.kind == welds_NothingOrBadReplacement_failed);
  expect_message(welds_replacement_problem(&replaced.failed), "that weld wasn't chosen");
  welds_drop_BadReplacement(&replaced.failed);

  welds_PlanOrBadSave resumed = welds_Plan_resume((welds_Bytes){0});
  EXPECT(resumed.kind == welds_PlanOrBadSave_failed);
  expect_message(welds_save_problem(resumed.failed), "the saved plan is damaged");
  welds_drop_Plan(&plan);
}

static void test_an_argument_that_isnt_of_its_type_stops_the_call(void) {
  const char *weld[] = {"W\xe9", "W6"};
  welds_Verdict verdict[] = {welds_Verdict_passed, 2};
  for (int at = 0; at < 2; at++) {
    welds_Heap heap = {0};
    welds_Plan plan;
    EXPECT(welds_TRY(&heap, welds_Plan_new(7, &plan)) == welds_RETURNED);
    EXPECT(welds_TRY(&heap, welds_Plan_add_lot(&plan, &lot)) == welds_RETURNED);
    EXPECT(welds_TRY(&heap, welds_Plan_record(&plan, (welds_Str){weld[at], 2}, 0, verdict[at])) == welds_PANICKED);
  }
}

int main(void) {
  test_a_rejection_is_followed_up_after_a_restart();
  test_the_choices_show_each_kind_of_finding();
  test_a_debt_is_listed_until_a_look_back_pays_it();
  test_the_choices_show_an_unreachable_weld_and_its_stand_in();
  test_each_refusal_has_a_message();
  test_an_argument_that_isnt_of_its_type_stops_the_call();
}
