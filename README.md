# welds

A pipeline contractor examines a sample of its welds, and has to examine more when one is rejected. This library decides which ones. It's written in Stet, a language whose compiler checks proofs, and is called from C. Your program keeps the files, and passes on the welds and the results. The library tells it what to examine next, why each weld was chosen, and which work is accepted.

## Terms
- A **lot** is a set of welds that are accepted together. Each weld has a welding **procedure** and one or more welders, and may be in several lots. A **register** is a file that lists all this.
- A **group** is a whole lot, or one welder's or one procedure's work in it. It **runs out** when all of its welds are chosen.
- A **quota** asks for a fraction of a group, rounded up, and for a minimum, but never for more than the group has. The welds that meet a lot's quotas are its **sample**.
- A **result** gives the **verdict**, passed or rejected, on one **attempt**. Attempt 0 is the weld as it was made, and attempt n follows its nth repair.
- A **step** says which **extra welds** a rejection calls for: so many more of a group, or all of it.
- A **plan** holds a project's lots, choices and results. Its **seed** is a number that fixes the order in which welds are drawn.

## From a register to an accepted lot
Build the library and [records.c](hosts/c/records.c), a small records program that you can start from:
```sh
stet release welds.stet --lib c -o out
cc -O2 -iquote out hosts/c/records.c out/welds_rt.c out/libwelds.a -pthread -o out/records
```
Its quotas ask for a tenth of each welder's work, and one weld of each procedure. Its steps ask for two more by the same welder, then two more again, and then all of that welder's work.

Each line of a register has a lot, a weld, a procedure and the welders, as in `KP-01 W6 WPS-1 Ann Bo`. Start a plan with the seed 7, and add the two lots of [register.txt](hosts/c/register.txt):
```sh
out/records start out/plan 7
out/records lots out/plan hosts/c/register.txt
```
```text
chosen W12: lot KP-01, procedure WPS-2, quota
chosen W6: lot KP-01, welder Ann, quota
chosen W15: lot KP-02, welder Cy, quota
examine W12, attempt 0
examine W6, attempt 0
examine W15, attempt 0
```
Each command prints the whole report, and from here on only part of the last one is shown. Pass two welds, and reject the third. Ann and Bo share W6, so it calls for two more from each of them:
```sh
out/records result out/plan W12 0 passed
out/records result out/plan W15 0 passed
out/records result out/plan W6 0 rejected
```
```text
examine W6, attempt 1
examine W5, attempt 0
examine W4, attempt 0
examine W9, attempt 0
examine W10, attempt 0
accepted KP-02
```
KP-01 is accepted once the extra welds and the repair have passed:
```sh
for weld in W5 W4 W9 W10; do out/records result out/plan $weld 0 passed; done
out/records result out/plan W6 1 passed
```
```text
accepted KP-01
accepted KP-02
```

## Findings, debts and replacements
A **finding** reports a defect that comes to light later. It **overrules** a pass, or brings in a weld that wasn't chosen, which is then called **found**. Like a rejection, it calls for extra welds, and no lot that has the weld is accepted until a repair passes:
```sh
out/records finding out/plan W12 0
```
```text
chosen W12: lot KP-01, procedure WPS-2, quota; passed, overruled
chosen W11: lot KP-01, welder Bo, step 1 after W12
chosen W7: lot KP-01, welder Bo, step 1 after W12
```
A small lot can run out of a welder's or a procedure's work before a step has its extra welds. If the step is **marked** to carry, the rest is a **debt**, which later lots pay with **carried** welds. The word `carry` marks the program's first two steps. If the welder has left, a **look back** pays the debt from earlier lots:
```sh
echo "KP-03 W17 WPS-1 Cy" > out/tie-in.txt
out/records lots out/plan out/tie-in.txt carry
out/records result out/plan W17 0 rejected
out/records lookback out/plan W17
```
```text
chosen W14: lot KP-02, welder Cy, step 1 after W17, carried from KP-03
chosen W13: lot KP-02, welder Cy, step 1 after W17, carried from KP-03
```
A chosen weld that can't be reached is **replaced** by a **stand-in**, the next weld of its group. It stays on record as **unreachable**, and unless it gets a finding it's **waived**, which means that it goes unexamined:
```sh
out/records replace out/plan W11
```
```text
chosen W11: lot KP-01, welder Bo, step 1 after W12; unreachable
chosen W8: lot KP-01, welder Bo, step 1 after W12, in place of W11
```
Found, carried and unreachable welds count toward no quota. All other welds are **eligible**.

## Before you rely on it
- **Keep the seed and the saved plan from the welders,** since they tell which welds come next. Use 64 random bits, as a small seed can be worked out from the chosen welds. Each time that the records program saves a plan, it makes the file readable by its owner alone.
- **Store the saved plan before you hand out newly chosen welds.** Never go back to an older copy, which would take a pass for a weld that has since been rejected. The library notices damage, but not a forged or out-of-date plan.
- A lot can't be corrected or extended. A rejection, a finding or a replacement can't be taken back.
- Enter a defect in a replaced weld as a finding. A result for it is refused, even a rejection, and until the finding is entered its lot can be accepted.
- For a defect in a repair, give that repair's number. A finding for an attempt that's already rejected changes nothing.
- A debt doesn't stop a lot from being accepted, so look at the debts before you close a project. A weld that a later lot takes for itself pays none, so a debt can stay listed although all of that welder's work is examined.
- A replacement may choose more welds than the stand-in, so hand out all that's owed after it. A weld that was replaced before a step asked for all of its group stays waived.
- Whoever may replace welds can pass over one that they doubt. Whoever may add lots can steer the sample, since hand-picked welds count toward other lots' quotas.
- Older builds may refuse a plan that this one has saved.

**Check a register before you add it.** The records program refuses [some signs](NOTES.md#the-records-program) that lines have run together. These mistakes get through, and a lot can then be accepted with work unexamined:
- The register is cut short, at the end of a line or among that line's welders.
- A name is misspelt, and so counts as another welder, lot, weld or procedure.
- Two lines have run together, and no other line has the second's procedure, or the first ends in a comment.
- A line has two welders and no procedure, and the first is a welder on no other line.

## Calling it from C
out/welds.h documents each call and type, and [test_api.c](hosts/c/test_api.c) uses them all.

| Call | What it does |
|-|-|
| `welds_Plan_new` | Starts a plan from a seed |
| `welds_Plan_add_lot` | Takes a lot with its quotas and steps, and draws its sample. A step's `carries` marks it |
| `welds_Plan_record`, `welds_Plan_record_finding` | Take a result and a finding |
| `welds_Plan_look_back`, `welds_Plan_replace` | Look back for a rejected weld, and replace a weld |
| `welds_Plan_outstanding`, `welds_Plan_accepted_lots`, `welds_Plan_debts` | List the examinations that are owed, the accepted lots and the debts |
| `welds_Plan_choices` | Lists each chosen weld, with its reason and verdicts |
| `welds_Plan_save`, `welds_Plan_resume` | Turn a plan into bytes, and back |
| `welds_lot_problem` and the like | Put a refusal into words |

- Names have to be UTF-8. A name that isn't, or a bad enum value, aborts the process unless the call is inside `welds_TRY`. There it loses the plan that was being changed, so resume the last save.
- Leave `capacity` 0 in your own lists and texts, and free each result with its `welds_drop_` function.
- Nothing else may use a plan while a call changes it.

## How welds are chosen
Welds are drawn in the order of the SHA-256 hash of `SEED:NAME`, such as `7:W6`, lowest first. The smallest groups are sampled first, and only what's still lacking is drawn. A chosen, eligible weld counts toward every quota that covers it, in any lot, unless it was drawn after a rejection in that lot.

A rejection in the sample takes the first step, a rejection among that step's extra welds takes the second, and so on. The last step repeats. Each lot that has the weld follows its own steps, even if it's added later. [NOTES.md](NOTES.md) has the finer rules.

## What's proved
**Acceptance**
- A lot is accepted exactly when each of its chosen welds is waived or has passed, as made or after a repair. The examinations that are owed are exactly those of the other chosen welds.
- In each group of an accepted lot, either every weld has passed, or as many eligible ones as its quotas ask for. No lot is accepted with nothing examined.
- After a finding, no lot that has the weld is accepted until a later attempt has a pass that stands.

**Samples, steps and debts**
- Each group has the sample that its quotas ask for, and on top of that the extra welds that each rejection's step asks for, unless it runs out. Unreachable welds count toward neither, but a group can run out while it has one, or with no sample at all if its only weld was found. A repair chooses no welds.
- No weld is drawn ahead of its turn, or from outside the lot and group that its reason names.
- A debt is listed, with its true size, exactly when a marked step still lacks welds. None is open while a later lot has an unchosen weld that would pay it.
- A look back is taken exactly when the weld's attempt 0 stands rejected. It draws only for that weld, and leaves it no debt that an earlier lot could pay.

**Replacements**
- A weld can be replaced exactly when it's chosen and has no verdict, the group that it was drawn from hasn't run out, and each group that has it, in any lot, has enough other eligible welds for its quotas and hasn't been asked for in full by a step.
- The stand-in is the first unchosen weld of the group that the weld was drawn from, and has the same reason. Only a replacement makes a weld unreachable. That weld stays so, and never passes as made.
- Once a step has asked for all of a group, its lot isn't accepted until each of those welds has passed, apart from any that were already unreachable.

**The record**
- A new lot is taken exactly when it keeps the [rules for lots](NOTES.md#lots), and each of its groups that has a waived weld has enough eligible ones for its quotas. A lot with an earlier one's name, but other contents, is refused.
- A result is taken exactly when it's owed or already on record. A finding is taken exactly when its weld is in a lot, and its attempt is 0, is owed or has a verdict.
- A chosen weld stays chosen, for the same reason. A verdict is never erased, and changes only when a finding overrules a pass.
- A refused call changes nothing. A lot, a result, a finding or a replacement that was taken is taken again at any time, and that changes nothing. If one is refused, the fault that's named is really there.
- Resuming gives back all that was saved. The same seed and calls choose the same welds, whether or not the plan is resumed on the way.
- With valid arguments, no index or sum in the library's own code can fail.

The proofs cover the Stet source, and only the plans that this build started. They assume that Stet's standard library is right, that memory doesn't run out, that each call returns, and that no code can see a map's hash table. [laws.stet](laws.stet) has the rules that span several calls. welds.h calls four `every method` claims "not proved", as it does any claim of that form, but lists them as proved under each call that changes a plan.

## What's only tested
- Random projects are compared with a plain model. That checks that no more welds are drawn than are lacking, which group or debt comes first, and which step a carried weld's rejection takes. It also checks that reasons name the right step and owing lot, that only marked steps carry, and that the returned lists are in order, with nothing listed twice.
- Examples check the words of each refusal, and which is given when several apply. They also check the hashes against another SHA-256, that a lot may be sent again in another order, and that a finding for an owed attempt acts as a rejection.
- Tests check that a damaged save is refused, and that this build goes on from ten plans that earlier ones saved. Resuming doesn't check the quotas or the steps again.
- The C interface and the records program are only tested, including commands that arrive at the same time. The program reports nothing when a write, a sync or the rename fails, but it hasn't been tried against a real power cut.

## Size
A project of 100,000 welds runs to acceptance in under a second and about 100 MB. A million welds in lots of 100 took 14 to 18 s and 1 GB. The records program adds a register of a million welds in 5 s.

A rejection, a finding or a replacement takes longer with more lots, and with larger lots that have the weld. One lot of 100,000 that a step examined in full took 11 s. Marked steps cost more: 100,000 welds in lots of two took 4 s, and 200,000 took 16 s. With thousands of open debts, or of marked lots that overlap, a project can take minutes.
