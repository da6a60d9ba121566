// A small records program. It owns the weld register and the plan's file, and asks the library
// what to examine. Each command resumes the plan, saves what it changed, and prints a report.
//
// The project's quotas and steps are in project_rules, and the commands are at the end.
//
// It makes one change and exits, so it leaves its memory to the system. test_api.c shows how to
// free what the library returns.
#include <ctype.h>
#include <errno.h>
#include <fcntl.h>
#include <libgen.h>
#include <search.h>
#include <stdio.h>
#include <stdlib.h>
#include <string.h>
#include <sys/file.h>
#include <sys/stat.h>
#include <unistd.h>
#include "welds.h"

// The library's texts have no zero byte after them, so print them with "%.*s".
#define SHOW(text) (int)(text).size, (text).data
#define COUNT(array) (sizeof array / sizeof *array)
#define FAIL(...) (fprintf(stderr, "records: " __VA_ARGS__), fputc('\n', stderr), exit(1))

// A name that isn't UTF-8 stops a call, which outside welds_TRY would abort the process.
#define CALL(call) \
  (welds_TRY(NULL, call) == welds_RETURNED ? (void)0 : FAIL("is every name UTF-8? %s", welds_stopped()))

// A list's `capacity` has to stay 0, which tells the library that the memory is ours.
#define PUSH(list, item) \
  ((list).data = resize((list).data, ((list).size + 1) * sizeof *(list).data), (list).data[(list).size++] = (item))

static void *resize(void *block, size_t size) {
  block = realloc(block, size);
  if (!block) FAIL("out of memory");
  return block;
}

static void *copy_of(const void *block, size_t size) { return memcpy(resize(NULL, size), block, size); }

static void check(bool succeeded, const char *path) {
  if (!succeeded) FAIL("%s: %s", path, strerror(errno));
}

static char *joined(const char *first, const char *second) {
  return strcat(strcpy(resize(NULL, strlen(first) + strlen(second) + 1), first), second);
}

static welds_Text text_of(const char *word) { return (welds_Text){joined(word, ""), strlen(word), 0}; }

static uint64_t number_of(const char *word, uint64_t most) {
  errno = 0;
  uint64_t number = strtoull(word, NULL, 10);
  if (!*word || word[strspn(word, "0123456789")] || errno || number > most) FAIL("bad number: %s", word);
  return number;
}

// Follows any links, or a save would replace the link and leave two plans, each with its own lock.
static const char *real_path_of(const char *path, bool may_be_missing) {
  const char *real = realpath(path, NULL);
  check(real || (may_be_missing && errno == ENOENT), path);
  return real ? real : path;
}

// Two runs at once would each save over the other's result. Closing the file ends the lock.
static int lock(const char *path) {
  int file = open(joined(path, ".lock"), O_CREAT | O_RDWR, 0600);
  check(file >= 0 && flock(file, LOCK_EX) == 0, path);
  return file;
}

static welds_Plan resume(const char *path) {
  FILE *file = fopen(path, "rb");
  struct stat facts;
  check(file && fstat(fileno(file), &facts) == 0, path);
  uint8_t *saved = resize(NULL, (size_t)facts.st_size + 1);
  size_t size = fread(saved, 1, (size_t)facts.st_size, file);
  check(!ferror(file) && fclose(file) == 0, path);

  welds_PlanOrBadSave resumed = welds_Plan_resume((welds_Bytes){saved, size});
  if (resumed.kind == welds_PlanOrBadSave_ok) return resumed.ok;
  welds_Text problem = welds_save_problem(resumed.failed);
  FAIL("%s: %.*s", path, SHOW(problem));
}

static bool sync_folder_of(const char *path) {
  int folder = open(dirname(joined(path, "")), O_RDONLY);
  return folder >= 0 && fsync(folder) == 0;
}

// Writes a new file and renames it, so that a crash leaves either the old plan or the new one.
static void save(const welds_Plan *plan, const char *path) {
  welds_U8List saved = welds_Plan_save(plan);
  char *draft = joined(path, ".draft-XXXXXX");
  int descriptor = mkstemp(draft);
  check(descriptor >= 0, draft);

  FILE *file = fdopen(descriptor, "wb");
  bool is_written = file && fwrite(saved.data, 1, saved.size, file) == saved.size && fflush(file) == 0;
  if (!is_written || fsync(descriptor) != 0 || fclose(file) != 0 || rename(draft, path) != 0) {
    int error = errno;
    unlink(draft);
    FAIL("%s: %s", draft, strerror(error));
  }

  check(sync_folder_of(path), path);
}

// What's left of a register, and the number of the last line that was taken from it.
typedef struct { const char *path; char *rest, *end; size_t number; } Lines;

static Lines lines_of(const char *path) {
  FILE *file = fopen(path, "r");
  check(file, path);

  // This reads the whole file, or else up to a zero byte, which next_line then refuses.
  char *text = NULL;
  ssize_t size = getdelim(&text, &(size_t){0}, '\0', file);
  check((size >= 0 || feof(file)) && !ferror(file) && fclose(file) == 0, path);
  return (Lines){path, text, size > 0 ? text + size : text, 0};
}

// Says whether the text begins with a control character other than a tab, or with U+2028 or U+2029.
// In UTF-8, those from U+0080 to U+009F take two bytes.
static bool begins_with_control(const char *text) {
  const unsigned char *bytes = (const unsigned char *)text;
  if (bytes[0] == 0xc2) return bytes[1] >= 0x80 && bytes[1] <= 0x9f;
  if (bytes[0] == 0xe2) return bytes[1] == 0x80 && (bytes[2] == 0xa8 || bytes[2] == 0xa9);
  return iscntrl(bytes[0]) && bytes[0] != '\t';
}

// Takes a line that ends in LF, CR LF or CR, without the byte order mark that may begin a file. A
// control character or another mark is refused, since it would run lines together, or make a second
// name that looks alike.
static char *next_line(Lines *lines) {
  static const char mark[] = "\xef\xbb\xbf";
  if (lines->rest == lines->end) return NULL;
  lines->number++;

  char *line = lines->rest;
  if (strncmp(line, mark, strlen(mark)) == 0) line += strlen(mark);
  char *stop = line;
  for (; stop < lines->end && *stop != '\n' && *stop != '\r'; stop++) {
    bool is_unseen = begins_with_control(stop) || strncmp(stop, mark, strlen(mark)) == 0;
    if (is_unseen) FAIL("%s:%zu: has a control character or a stray byte order mark", lines->path, lines->number);
  }

  lines->rest = stop == lines->end ? stop : stop + (strncmp(stop, "\r\n", 2) == 0 ? 2 : 1);
  *stop = '\0';
  return line;
}

// Returns a line's first word, or its next if `line` is NULL. A # by itself begins a comment.
static char *word_of(char *line) {
  char *word = strtok(line, " \t");
  if (!word || strcmp(word, "#") != 0) return word;
  strtok(NULL, "");
  return NULL;
}

// An index is a tree that tsearch keeps, and an empty one is NULL. Its entries are all Places or all
// Mentions, and each begins with the name that it's found by.
typedef struct { const char *name; size_t at; } Place;
typedef struct { const char *name; size_t line; } Mention;
typedef struct { Mention *data; size_t size; } MentionList;

static int by_name(const void *first, const void *second) {
  return strcmp(*(const char *const *)first, *(const char *const *)second);
}

// Returns the index's entry of the same name, which is a copy of this one if the name is new. The
// name itself isn't copied.
static const void *enter(void **index, const void *entry, size_t size) {
  void **found = tfind(entry, index, by_name);
  if (!found) found = tsearch(copy_of(entry, size), index, by_name);
  if (!found) FAIL("out of memory");
  return *found;
}

// Returns the name's place in a list. A new name gets the place at its `end`.
static size_t place_of(void **places, const char *name, size_t end) {
  const Place *place = enter(places, &(Place){name, end}, sizeof(Place));
  return place->at;
}

// If two lines run together, the second's procedure is read as a welder of the first.
static void check_welders(const char *path, MentionList welders, void *procedures) {
  for (size_t at = 0; at < welders.size; at++) {
    Mention welder = welders.data[at];
    Mention **procedure = tfind(&welder, &procedures, by_name);
    if (!procedure) continue;
    FAIL("%s:%zu: welder %s has the name of a procedure, on line %zu. Is a line end or a procedure missing?",
      path, welder.line, welder.name, (*procedure)->line);
  }
}

static void list_work(welds_WorkList *lists, void **places, const char *name, welds_Text weld) {
  size_t at = place_of(places, name, lists->size);
  if (at == lists->size) PUSH(*lists, (welds_Work){.name = text_of(name)});
  PUSH(lists->data[at].welds, weld);
}

// This project examines a tenth of each welder's work, and one weld of each procedure. A rejection
// calls for two more by that welder, then two more again, and then all of that welder's work. The
// first two steps carry in the lots that are added with `carry`.
static welds_Rules project_rules(bool carries) {
  welds_Quota quotas[] = {
    {.scope = welds_Scope_welder, .examine = 1, .out_of = 10},
    {.scope = welds_Scope_procedure, .examine = 0, .out_of = 1, .minimum = 1},
  };
  welds_Step steps[] = {
    {.scope = welds_Scope_welder, .extent = {.kind = welds_Extent_more, .more = 2}, .carries = carries},
    {.scope = welds_Scope_welder, .extent = {.kind = welds_Extent_more, .more = 2}, .carries = carries},
    {.scope = welds_Scope_welder, .extent = {.kind = welds_Extent_all}},
  };
  return (welds_Rules){
    .quotas = {copy_of(quotas, sizeof quotas), COUNT(quotas), 0},
    .steps = {copy_of(steps, sizeof steps), COUNT(steps), 0},
  };
}

// A lot, with an index of the places in each of its lists of work.
typedef struct { welds_Lot lot; void *welder_places, *procedure_places; } IndexedLot;
typedef struct { IndexedLot *data; size_t size; } LotList;

// Each line of the register has a lot, a weld, its procedure and its welders. Each lot gets these rules.
static LotList read_register(const char *path, welds_Rules rules) {
  LotList lots = {0};
  MentionList welders = {0};
  void *lot_places = NULL, *procedures = NULL;
  Lines lines = lines_of(path);
  for (char *line; (line = next_line(&lines));) {
    char *name = word_of(line);
    if (!name || *name == '#') continue;
    char *weld = word_of(NULL), *procedure = word_of(NULL), *welder = word_of(NULL);
    if (!welder) FAIL("%s:%zu: expected a lot, a weld, a procedure and a welder", path, lines.number);

    size_t at = place_of(&lot_places, name, lots.size);
    if (at == lots.size) {
      welds_Lot lot = {.name = text_of(name), .rules = rules};
      PUSH(lots, (IndexedLot){.lot = lot});
    }

    IndexedLot *indexed = &lots.data[at];
    welds_Text id = text_of(weld);
    PUSH(indexed->lot.welds, id);
    list_work(&indexed->lot.procedures, &indexed->procedure_places, procedure, id);
    enter(&procedures, &(Mention){procedure, lines.number}, sizeof(Mention));
    for (; welder; welder = word_of(NULL)) {
      list_work(&indexed->lot.welders, &indexed->welder_places, welder, id);
      PUSH(welders, ((Mention){welder, lines.number}));
    }
  }

  check_welders(path, welders, procedures);
  return lots;
}

static void add_lot(welds_Plan *plan, const welds_Lot *lot) {
  welds_NothingOrBadLot added;
  CALL(added = welds_Plan_add_lot(plan, lot));
  if (added.kind == welds_NothingOrBadLot_ok) return;
  welds_Text problem = welds_lot_problem(&added.failed);
  FAIL("lot %.*s: %.*s", SHOW(lot->name), SHOW(problem));
}

static void record(welds_Plan *plan, const char *weld, const char *attempt, const char *word) {
  bool has_passed = strcmp(word, "passed") == 0;
  if (!has_passed && strcmp(word, "rejected") != 0) FAIL("bad verdict: %s", word);
  welds_Verdict verdict = has_passed ? welds_Verdict_passed : welds_Verdict_rejected;
  uint32_t number = (uint32_t)number_of(attempt, UINT32_MAX);

  welds_NothingOrBadResult recorded;
  CALL(recorded = welds_Plan_record(plan, (welds_Str){weld, strlen(weld)}, number, verdict));
  if (recorded.kind == welds_NothingOrBadResult_ok) return;
  welds_Text problem = welds_result_problem(&recorded.failed);
  FAIL("%s: %.*s", weld, SHOW(problem));
}

static void record_finding(welds_Plan *plan, const char *weld, const char *attempt) {
  uint32_t number = (uint32_t)number_of(attempt, UINT32_MAX);

  welds_NothingOrBadFinding recorded;
  CALL(recorded = welds_Plan_record_finding(plan, (welds_Str){weld, strlen(weld)}, number));
  if (recorded.kind == welds_NothingOrBadFinding_ok) return;
  welds_Text problem = welds_finding_problem(recorded.failed);
  FAIL("%s: %.*s", weld, SHOW(problem));
}

static void look_back(welds_Plan *plan, const char *weld) {
  welds_NothingOrBadLookBack looked;
  CALL(looked = welds_Plan_look_back(plan, (welds_Str){weld, strlen(weld)}));
  if (looked.kind == welds_NothingOrBadLookBack_ok) return;
  welds_Text problem = welds_look_back_problem(looked.failed);
  FAIL("%s: %.*s", weld, SHOW(problem));
}

static void replace(welds_Plan *plan, const char *weld) {
  welds_NothingOrBadReplacement replaced;
  CALL(replaced = welds_Plan_replace(plan, (welds_Str){weld, strlen(weld)}));
  if (replaced.kind == welds_NothingOrBadReplacement_ok) return;
  welds_Text problem = welds_replacement_problem(&replaced.failed);
  FAIL("%s: %.*s", weld, SHOW(problem));
}

static void print_group(welds_Text lot, welds_Scope scope, welds_Text group) {
  printf("lot %.*s", SHOW(lot));
  if (scope == welds_Scope_welder) printf(", welder %.*s", SHOW(group));
  if (scope == welds_Scope_procedure) printf(", procedure %.*s", SHOW(group));
}

static void print_step(int64_t step, welds_Text rejected) {
  printf(", step %lld after %.*s", (long long)step + 1, SHOW(rejected));
}

static void print_escalation(const welds_Escalation *escalation) {
  print_step(escalation->step, escalation->rejected);
  if (escalation->carried_from.is_some) printf(", carried from %.*s", SHOW(escalation->carried_from.value));
}

static void print_reason(const welds_Reason *reason) {
  print_group(reason->lot, reason->scope, reason->group);
  if (!reason->escalation.is_some) printf(", quota");
  else print_escalation(&reason->escalation.value);
}

static void print_debt(const welds_Debt *debt) {
  printf("debt %lld: ", (long long)debt->size);
  print_group(debt->lot, debt->scope, debt->group);
  print_step(debt->step, debt->rejected);
  putchar('\n');
}

static void print_choice(const welds_Choice *choice) {
  static const char *const outcomes[] = {
    [welds_Outcome_rejected] = "rejected",
    [welds_Outcome_passed] = "passed",
    [welds_Outcome_overruled] = "passed, overruled",
  };

  printf("chosen %.*s: ", SHOW(choice->weld));
  if (choice->is_found) printf("found outside the sample");
  else print_reason(&choice->reason);
  if (choice->in_place_of.is_some) printf(", in place of %.*s", SHOW(choice->in_place_of.value));
  if (choice->is_unreachable) printf("; unreachable");

  for (size_t at = 0; at < choice->verdicts.size; at++) {
    printf(at == 0 ? "; %s" : "; repair %s", outcomes[choice->verdicts.data[at]]);
  }
  putchar('\n');
}

static void report(const welds_Plan *plan) {
  welds_ChoiceList choices = welds_Plan_choices(plan);
  for (size_t at = 0; at < choices.size; at++) print_choice(&choices.data[at]);

  welds_ExaminationList owed = welds_Plan_outstanding(plan);
  for (size_t at = 0; at < owed.size; at++) {
    printf("examine %.*s, attempt %lld\n", SHOW(owed.data[at].weld), (long long)owed.data[at].attempt);
  }

  welds_DebtList debts = welds_Plan_debts(plan);
  for (size_t at = 0; at < debts.size; at++) print_debt(&debts.data[at]);

  welds_TextList accepted = welds_Plan_accepted_lots(plan);
  for (size_t at = 0; at < accepted.size; at++) printf("accepted %.*s\n", SHOW(accepted.data[at]));
  check(fflush(stdout) == 0 && !ferror(stdout), "the report");
}

// A plan that's being changed, with its real path and the lock on it.
typedef struct { welds_Plan plan; const char *path; int lock; } Change;

static Change begin_change(const char *given_path) {
  Change change = {.path = real_path_of(given_path, false)};
  change.lock = lock(change.path);
  change.plan = resume(change.path);
  return change;
}

// Nobody hears of a choice until it's safely stored. The report may go to a pipe that waits for
// another run, so it isn't under the lock.
static void finish_change(const Change *change) {
  save(&change->plan, change->path);
  close(change->lock);
  report(&change->plan);
}

// Each command is given the words that follow its name, and a NULL after them.

static void run_start(char **words) {
  Change change = {.path = real_path_of(words[0], true)};
  change.lock = lock(change.path);

  struct stat facts;
  if (lstat(change.path, &facts) == 0) FAIL("%s already exists, and starting again would redraw it", change.path);
  check(errno == ENOENT, change.path);
  welds_Plan_new(number_of(words[1], UINT64_MAX), &change.plan);
  finish_change(&change);
}

static void run_lots(char **words) {
  // The register may be a pipe that waits for another run, so it's read before the lock is taken.
  bool carries = words[2] != NULL;
  LotList lots = read_register(words[1], project_rules(carries));

  Change change = begin_change(words[0]);
  for (size_t at = 0; at < lots.size; at++) add_lot(&change.plan, &lots.data[at].lot);
  finish_change(&change);
}

static void run_result(char **words) {
  Change change = begin_change(words[0]);
  record(&change.plan, words[1], words[2], words[3]);
  finish_change(&change);
}

static void run_finding(char **words) {
  Change change = begin_change(words[0]);
  record_finding(&change.plan, words[1], words[2]);
  finish_change(&change);
}

static void run_look_back(char **words) {
  Change change = begin_change(words[0]);
  look_back(&change.plan, words[1]);
  finish_change(&change);
}

static void run_replace(char **words) {
  Change change = begin_change(words[0]);
  replace(&change.plan, words[1]);
  finish_change(&change);
}

static void run_report(char **words) {
  const char *path = real_path_of(words[0], false);
  welds_Plan plan = resume(path);

  // Another run may have renamed this plan and not synced it. A read-only medium, which has no
  // sync, answers EINVAL.
  check(sync_folder_of(path) || errno == EINVAL, path);
  report(&plan);
}

// A command takes `word_count` words, which its `option` may follow if it has one.
typedef struct {
  const char *name, *usage;
  int word_count;
  const char *option;
  void (*run)(char **words);
} Command;

static const Command commands[] = {
  {"start", "PLAN SEED", 2, NULL, run_start},
  {"lots", "PLAN REGISTER [carry]", 2, "carry", run_lots},
  {"result", "PLAN WELD ATTEMPT passed|rejected", 4, NULL, run_result},
  {"finding", "PLAN WELD ATTEMPT", 3, NULL, run_finding},
  {"lookback", "PLAN WELD", 2, NULL, run_look_back},
  {"replace", "PLAN WELD", 2, NULL, run_replace},
  {"report", "PLAN", 1, NULL, run_report},
};

static bool takes(const Command *command, int count, char **words) {
  if (count == command->word_count) return true;
  return command->option && count == command->word_count + 1 && strcmp(words[count - 1], command->option) == 0;
}

int main(int count, char **args) {
  for (size_t at = 0; count > 1 && at < COUNT(commands); at++) {
    const Command *command = &commands[at];
    if (strcmp(args[1], command->name) != 0 || !takes(command, count - 2, args + 2)) continue;
    command->run(args + 2);
    return 0;
  }

  for (size_t at = 0; at < COUNT(commands); at++) {
    fprintf(stderr, "%s records %s %s\n", at == 0 ? "usage:" : "      ", commands[at].name, commands[at].usage);
  }
  return 2;
}
