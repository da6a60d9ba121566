# welds

A library for C that selects welds for inspection, and widens the sample after each rejection. Your records program keeps the weld register and the files. It gives the library lots, rules, results and findings, and gets back the accepted lots, the outstanding examinations, and the reason that each weld was chosen.

## Build it and try it
```sh
stet release welds.stet --lib c -o out
cc -O2 -iquote out hosts/c/records.c out/welds_rt.c out/libwelds.a -pthread -o out/records

out/records start out/plan 7
out/records lots out/plan hosts/c/register.txt
out/records result out/plan W15 0 passed
out/records result out/plan W6 0 rejected
```
[records.c](hosts/c/records.c) is a small records program to start from. Ann and Bo share W6, so its rejection calls for two more welds from each of them:
```text
chosen W12: lot KP-01, procedure WPS-2, quota
chosen W6: lot KP-01, welder Ann, quota; rejected
chosen W15: lot KP-02, welder Cy, quota; passed
chosen W5: lot KP-01, welder Ann, step 1 after W6
chosen W4: lot KP-01, welder Ann, step 1 after W6
chosen W9: lot KP-01, welder Bo, step 1 after W6
chosen W10: lot KP-01, welder Bo, step 1 after W6
examine W12, attempt 0
examine W6, attempt 1
examine W5, attempt 0
examine W4, attempt 0
examine W9, attempt 0
examine W10, attempt 0
accepted KP-02
```
A defect that comes to light after a pass, or outside the sample, is entered as a finding. It holds every lot that has the weld, and widens the sample as a rejection does:
```sh
out/records finding out/plan W15 0
out/records finding out/plan W1 0
```
```text
chosen W15: lot KP-02, welder Cy, quota; passed, overruled
…
chosen W1: found outside the sample; rejected
```

A small lot can run out of a welder's work before a step has the welds that it asks for. If the step is marked to **carry**, the rest is a debt, which that welder's later lots pay. `records lots PLAN REGISTER carry` marks the program's first two steps. If the welder has left, a look back pays it from their earlier lots:
```sh
echo "KP-03 W17 WPS-1 Cy" > out/tie-in.txt
out/records lots out/plan out/tie-in.txt carry
out/records result out/plan W17 0 rejected
out/records lookback out/plan W17
```
```text
chosen W16: lot KP-02, welder Cy, step 1 after W17, carried from KP-03
…
debt 1: lot KP-03, welder Cy, step 1 after W17
```

A chosen weld that can't be reached is **replaced** by the next of its group. It stays on record, but its examination is no longer owed:
```sh
out/records replace out/plan W12
```
```text
chosen W12: lot KP-01, procedure WPS-2, quota; unreachable
…
chosen W11: lot KP-01, procedure WPS-2, quota, in place of W12
```
Enter a defect in a replaced weld as a finding, as in `records finding out/plan W12 0`. A result for it is refused, even a rejection, and until the finding is entered its lot can be accepted.

**Check a register before you add it, since a lot can't be corrected.** To catch lines that have run together, the program refuses a register that has a control character other than a tab, CR or LF, or has U+2028 or U+2029, or in which a welder has the name of any of its procedures. These still get through, and a lot can then be accepted with work unexamined:
- A register that's cut short, at the end of a line or among that line's welders.
- A misspelt welder, who counts as another welder. The same goes for a lot, a weld or a procedure.
- Two lines that have run together, if no other line has the second's procedure, or the first ends in a comment.
- A line with two welders and no procedure, if the first of them is a welder on no other line.

Only its owner can read a plan that the program has saved, since it holds the seed. Each save sets that again, whatever the file's permissions were.

## Calling it
out/welds.h documents each call and type, and [test_api.c](hosts/c/test_api.c) uses them all.

| Call | What it does |
|-|-|
| `welds_Plan_new` | Starts a plan from a seed |
| `welds_Plan_add_lot` | Takes a lot's welds, its lists of work by welder and by procedure, and its rules, and draws its sample. A step is marked by setting its `carries` |
| `welds_Plan_record` | Takes a verdict. Attempt 0 is the weld as it was made, and attempt n follows its nth repair |
| `welds_Plan_record_finding` | Takes a finding that an attempt is defective, even if it passed or its weld wasn't chosen |
| `welds_Plan_look_back` | Pays a rejected weld's open debts from the lots that were added before the owing lot, newest first |
| `welds_Plan_replace` | Marks a chosen weld that has no verdict as unreachable, and chooses its stand-in |
| `welds_Plan_debts` | Lists the open debts, oldest first, each with its size, lot, welder or procedure, step and rejected weld |
| `welds_Plan_outstanding` | Lists the examinations that are owed |
| `welds_Plan_accepted_lots` | Lists the lots whose chosen welds have all passed, apart from unreachable ones that have no finding |
| `welds_Plan_choices` | Lists each chosen weld, with its reason and all of its verdicts. A verdict is a `welds_Outcome`: passed, rejected or overruled. A weld that was found outside the sample has `is_found` set, and a blank reason. A carried weld's escalation has the owing lot in `carried_from`. A replaced weld has `is_unreachable` set, and its stand-in names it in `in_place_of` |
| `welds_Plan_save`, `welds_Plan_resume` | Turn a plan into bytes, and back |
| `welds_lot_problem`, `welds_result_problem`, `welds_finding_problem`, `welds_look_back_problem`, `welds_replacement_problem`, `welds_save_problem` | Put a refusal into words |

- **Store the saved plan before you hand out newly chosen welds.** It's safe to send a lot, a result, a finding or a replacement twice.
- A finding names the attempt that's defective. For a defect in a repair, give that repair's number, since a finding for an attempt that's already rejected changes nothing.
- Once this build has saved a plan, builds from before replacements refuse it, even if nothing was replaced.
- A debt holds no lot, so look at the debts as well as the accepted lots before you close a project.
- A weld that a later lot takes for itself pays no debt. So a debt can stay listed although all of that welder's work is examined, as when each of their lots has just one of their welds.
- A replacement can't be taken back, and may choose more welds than the stand-in, so hand out all that's outstanding after it. The library can't tell whether a weld is really out of reach, so whoever may replace welds can pass over one that they doubt.
- Keep the seed, and the saved plan that holds it, from the welders. It tells which welds come next. Use 64 random bits, since a small seed like the example's can be worked out from the welds that were chosen.
- Whoever may add lots can steer the sample, since a lot of hand-picked welds counts toward other lots' quotas.
- A new lot is refused if its name is empty, or that of one of its welds, welders or procedures.
- Names have to be UTF-8. A name that isn't, or a bad enum value, aborts the process unless the call is inside `welds_TRY`. There it loses the plan that was being changed, so resume the last save.
- Leave `capacity` 0 in your own lists and texts, and free each result with its `welds_drop_` function.
- Nothing else may use a plan while a call changes it.

## How welds are chosen
- **The order.** Welds are drawn in the order of the SHA-256 hash of `SEED:NAME`, such as `7:W6`, lowest first. The order of the welds and the work in your lists doesn't matter.
- **Quotas.** Each asks for a fraction, rounded up, and a minimum, of the whole lot, of each welder's work in it, or of each procedure's. A drawn weld counts toward every quota that covers it, in any lot, unless it was drawn after a rejection in that lot. A weld that was found outside the sample, carried or replaced counts toward none. The smallest groups are sampled first, and only what's still lacking is drawn.
- **Escalation.** Each step asks for so many more welds, or all of them, from the rejected weld's lot, welders or procedure. A rejection in the sample takes the first step, a rejection among the welds that it drew takes the second, and so on. The last step repeats. Each lot that has the weld follows its own steps, even if it's added later. An overruled pass takes the step that its rejection would have, a found weld takes the first, and a carried weld takes the step after the one that drew it.
- **Extra welds are new ones.** Two rejections never share them, but one that's drawn for a rejection counts for every welder and lot that the two welds share.
- **Debts.** What a marked step can't get in its lot is drawn from the same welder's or procedure's work in the lots that were added later, lot by lot. A call makes its other draws first, and then pays debts, oldest first.
- **Stand-ins.** A stand-in is the first unchosen weld of the lot and group that the unreachable weld's reason names, and has the same reason. If the weld also counted for another welder, procedure or lot, that quota, step or debt draws what it then lacks. If some quota can't be met without the weld, or only by counting found or carried ones, the replacement is refused, and so is a later lot that would need it.
- **All of a group.** Once a rejection has taken a step that asks for all of a group, in any lot, none of that group's welds can be replaced, whatever it was chosen for. But a weld that was replaced before that step stays replaced and holds no lot, so the lot can be accepted without it.

[NOTES.md](NOTES.md) has the rules for findings, debts and replacements, and the others that the spec left open.

## What's proved
A *group* is a whole lot, or one welder's or one procedure's work in it.

**Acceptance**
- A lot is accepted exactly when each of its chosen welds has passed, as made or after a repair, or is unreachable and has no finding. The outstanding examinations are exactly those of the other chosen welds.
- In an accepted lot, each group has at least as many passed welds as its quotas ask for, so no lot is accepted with nothing examined. That counts any weld that passed, even after a repair or outside the sample. But unless all of the group's welds have passed, it has that many without any that are found, carried or unreachable.
- After a finding, no lot that has the weld is accepted until a later attempt has a pass that stands.

**Samples and steps**
- Each group has at least the sample that its quotas ask for, unless it runs out of welds. Found, carried and unreachable welds aren't part of that sample.
- After a weld is rejected as made, by a result or a finding, each related group has at least the extra welds that the step asks for, unless it runs out of welds. They come on top of its quotas, and unreachable ones don't count. That a carried weld's rejection takes the right step is only tested.
- Welds are drawn in turn. A drawn weld is in the lot and group that its reason names, and every weld that's ahead of it there, in the order of the hashes, is chosen too. Any other chosen weld is in a lot, and was rejected as made.

A group runs out when all of its welds are chosen, and that includes unreachable ones. So a step can get fewer welds than it asks for, although its group has one that goes unexamined. And a group whose welds can all be examined may have no sample, as when its only weld was found and repaired.

**Debts**
- A debt is listed exactly when a marked step still lacks welds, and its size is the number that it lacks. Welds that were drawn for its rejection count in any lot, unless they're unreachable. A project with no marked step has no debt.
- No debt is open while a later lot has an unchosen weld that would pay it. A weld that's drawn to pay one is recorded as carried.
- A look back is taken exactly when the weld's attempt 0 stands rejected. It draws only for that weld, and leaves it no debt that an earlier lot could pay. If it draws nothing, it changes nothing.

**Replacements**
- A weld can be replaced exactly when it's chosen and has no verdict, the group that its reason names has an unchosen weld, and every group that has it, in any lot, has enough other welds left for its quotas and hasn't been asked for in full by a step. Found, carried and unreachable welds aren't left, and all others are.
- Once a step has asked for all of a group, its lot isn't accepted until each of the group's welds has passed, apart from any that were already unreachable.
- A replacement marks that weld alone as unreachable, and changes no verdict. No other call marks one.
- The stand-in is the first unchosen weld of that group. It has the same reason, and names the weld that it replaces.
- An unreachable weld keeps its mark and its stand-in, and has never passed as made.

**Lots, results and findings**
- A new lot is taken exactly when it keeps the rules for lots in NOTES.md, and each of its groups that has an unreachable weld with no finding has enough welds left for its quotas, counted as for a replacement. A lot is refused if it has an earlier one's name, but other rules, welds or work.
- No lot, weld, welder or procedure joins a plan with an empty name.
- A result is taken exactly when its examination is owed or it's already on record, and only an owed one adds a verdict. An overruled attempt has both verdicts on record.
- A finding is taken exactly when its weld is in a lot, and its attempt is 0, is awaited or has a verdict. It changes nothing if that attempt already stands rejected. Otherwise it overrules the pass or adds a rejection, and the next attempt is owed.
- A repair's result or finding chooses no welds.

**The record**
- A chosen weld stays chosen, with the same reason. A verdict is never erased, and it changes only when a finding overrules a pass.
- A lot, a result, a finding or a replacement that was taken is taken again at any later time, and that changes nothing.
- A refused call changes nothing. When a new lot, a result, a finding or a replacement is refused, the fault that's named is really there.
- Resuming gives back all that was saved. The same seed and calls choose the same welds, whether or not the plan is saved and resumed on the way. No draw reads a clock or a random number.
- With valid arguments and enough memory, no index or sum in the library's own code can fail.

The proofs are about the Stet source, and about plans that this build started. They don't cover a plan that an earlier build started, whose lots keep the samples that they were given, even if those are smaller than this build would draw. They assume that Stet's standard library is right, that memory doesn't run out, and that each call returns. The one about going on after resuming also assumes that code can see only a map's entries and their order, and not its hash table. [laws.stet](laws.stet) has the rules that span several calls.

welds.h lists the four `every method` claims of `welds_Plan` as "not proved". Stet's header says that of any claim of this form, even in a release that has proved it. They are proved, and the header lists the same four as proved under `welds_Plan_add_lot`, `welds_Plan_record`, `welds_Plan_record_finding`, `welds_Plan_look_back` and `welds_Plan_replace`, the only calls that change a plan. They stay on the type so that a call that's added later has to prove them too.

## What's only tested
- That a group draws no more welds than it lacks, which group is drawn from first, that a reason names the right step, and the order of the lists that are returned. Plans are compared with a plain model on random overlapping projects, with and without findings, marked steps, look backs and replacements, and the order of the hashes with another SHA-256.
- That a debt draws no more welds than it lacks, which debt is paid first and from which lot, that none is listed twice, and that a carried weld names the right owing lot. The same model checks these, and that a project with no marked step carries no weld.
- That a replacement draws no more than the stand-in and what the other quotas, steps and debts lack, and in which order. The same model checks this.
- That a project that replaces nothing gets the answers that it did before. The model and the examples check this.
- That a finding for an attempt that's awaited chooses the very welds that a rejection would.
- That a lot is taken again when its welds or its work are only listed in another order.
- The wording of each refusal, which one is given when several apply, and that a refused replacement names the oldest lot that stands in its way.
- That this build goes on from a plan that an earlier one saved. [golden/](golden) has ten such plans, some with lots and replacements that this build would refuse.
- That a damaged save is refused. The checksum finds damage, but not forgery or an out-of-date copy, which would take a pass for a weld that has since been rejected. Resuming doesn't check the quotas or the steps again.
- The C interface and the records program, including each of its escalation steps, how it reads a register, links to a plan, slow pipes, and results, findings, lots, look backs and replacements that arrive at the same time. It's tested to report nothing when a write, a sync or the rename fails, but not against a real power cut.
- Size. With steps that each ask for two more welds, a project of 100,000 welds runs from its first sample to acceptance in under a second, in about 100 MB. A million welds in lots of 100 took 14 to 18 s and 1 GB. A rejection, a finding or a replacement costs time in proportion to the number of lots and the size of those that have the weld, so one lot of 100,000 that a step had examined in full took 11 s. A replacement took 1 ms among a million welds in lots of 100, and 0.3 s in one lot of a million. Paying a debt costs time in proportion to the number of lots and that welder's work, and adding a lot to the number of open debts. With steps that carry, 100,000 welds in lots of two took 4 s, and 200,000 took 16 s. `records lots` adds 200,000 welds in lots of two in about a second and 330 MB, in whatever order the lines come, and a million took 5 s.
