// A lot as the caller lists it, and as the library keeps it once it's checked and put in the seed's
// order.

part proofs/lots

import sha256
import ./rules { BadRules, Rules, Scope }

// The welds in a lot that one welder worked on, or that were made to one procedure.
pub data Work { name: Text, welds: List<Text> }

// Welds that are accepted together. A weld may be in several lots, and in several lists of work.
// `welders` or `procedures` may be empty if no rule has that scope.
pub data Lot {
  name: Text,
  welds: List<Text>,
  welders: List<Work> = [],
  procedures: List<Work> = [],
  rules: Rules,
}

// What a name in a lot belongs to.
pub type NameKind = lot | weld | welder | procedure

// Why a lot can't be added. Each text is the name of the weld, welder or procedure at fault.
pub type BadLot =
  | no_welds
  | bad_rules(BadRules)
  | repeated_weld(Text)
  | repeated_work(Text)
  | weld_outside_lot(Text)
  | no_welder(Text)
  | no_procedure(Text)
  | changed
  | out_of_reach
  | empty_name(NameKind)

BadLot is Shown {
  fn text(self) -> Text {
    match self {
      :no_welds => "the lot has no welds"
      :bad_rules(fault) => "{fault}"
      :repeated_weld(weld) => "weld {weld} is in the lot twice"
      :repeated_work(name) => "the work of {name} is listed twice"
      :weld_outside_lot(weld) => "weld {weld} is listed as related work, but isn't in the lot"
      :no_welder(weld) => "weld {weld} isn't listed under any welder"
      :no_procedure(weld) => "weld {weld} isn't listed under any procedure"
      :changed => "a lot of that name was already added, with other welds or rules"
      :out_of_reach => "too many of the lot's welds are unreachable for it to meet its quotas"
      :empty_name(:lot) => "the name of the lot is empty"
      :empty_name(kind) => "the name of a {kind.name} is empty"
    }
  }
}

// Welds that a rule looks at together, in the order that they're drawn.
pub data Group { scope: Scope, name: Text, welds: Set<Text> }

// A lot that has been checked. One of its groups is the whole lot. The smallest come first, so that
// what's drawn for them counts toward the larger ones and fewer welds are examined.
pub data Roster { name: Text, welds: Set<Text>, groups: List<Group>, rules: Rules }
  where rules.fault() is none

// Checks a lot, in the order in which its faults are named. One that `is_resent` may have an empty
// name, since an earlier build may have taken it. The result doesn't depend on the order in which
// the lot lists its welds or its work.
pub fn Roster.new(lot: Lot, seed: u64, is_resent: Bool = false) -> Roster fails BadLot {
  claim succeeds == (lot.is_sound() and (is_resent or lot.is_named()))
  claim if fails problem { problem.is_true_of(lot) }
  claim if succeeds { result.stands_for(lot) }
  claim if succeeds { result.is_covered() }
  claim if succeeds and lot.is_named() { result.is_named() }
  claim if succeeds { result.follows_seed(seed) }

  if lot.rules.fault() is some(fault) { fail :bad_rules(fault) }
  if not is_resent and lot.empty_name() is some(kind) { fail :empty_name(kind) }
  if lot.welds.is_empty() { fail :no_welds }

  // Two welds with one name would share one examination.
  if first_repeat(lot.welds) is some(weld) { fail :repeated_weld(weld) }

  welds = in_draw_order(lot.welds, seed)
  var groups: List<Group> = [Group { scope: :lot, name: lot.name, welds }]
  groups.append(groups_of(lot.welders, :welder, welds, seed))
  groups.append(groups_of(lot.procedures, :procedure, welds, seed))
  groups.sort_by(group => (group.welds.size, Int(group.scope), group.name[..]))

  // A weld in no list would escape that scope's quotas, and its rejection would widen nothing.
  if lot.rules.has_scope(:welder) and first_unlisted(lot.welds, lot.welders) is some(weld) {
    fail :no_welder(weld)
  }

  if lot.rules.has_scope(:procedure) and first_unlisted(lot.welds, lot.procedures) is some(weld) {
    fail :no_procedure(weld)
  }

  Roster { name: lot.name, welds, groups, rules: lot.rules }
}

// Returns the first kind of name that the lot has left empty.
fn Lot.empty_name(self) -> NameKind? {
  claim (result is none) == @is_named()
  claim if result is some(kind) { @has_empty_name(kind) }

  if @name.is_empty() { return :lot }
  if @welds.any(weld => weld.is_empty()) { return :weld }
  if @welders.any(work => work.name.is_empty()) { return :welder }
  if @procedures.any(work => work.name.is_empty()) { return :procedure }
  none
}

pub spec fn Lot.is_named(self) -> Bool {
  opaque

  every kind: NameKind { not @has_empty_name(kind) }
}

spec fn Lot.has_empty_name(self, kind: NameKind) -> Bool {
  match kind {
    :lot => @name == ""
    :weld => @welds.has("")
    :welder => any work in @welders { work.name == "" }
    :procedure => any work in @procedures { work.name == "" }
  }
}

// The lot keeps the rules for lots in NOTES.md, apart from those that only a new lot has to keep.
pub spec fn Lot.is_sound(self) -> Bool {
  opaque

  @rules.are_usable()
    and @welds.size > 0
    and @welds.all_distinct(weld => weld)
    and are_sound(@welders, @welds)
    and are_sound(@procedures, @welds)
    and (if @rules.has_scope(:welder) {
      every weld in @welds { is_listed(weld, @welders) }
    })
    and if @rules.has_scope(:procedure) {
      every weld in @welds { is_listed(weld, @procedures) }
    }
}

// What the refusal says of the lot is so. Only a plan can tell that a lot has changed, or is out
// of reach.
pub spec fn BadLot.is_true_of(self, lot: Lot) -> Bool {
  opaque

  match self {
    :no_welds => lot.welds.size == 0
    :bad_rules(fault) => fault.is_true_of(lot.rules)
    :repeated_weld(weld) => lot.welds.count_of(weld) > 1
    :repeated_work(name) => has_two(lot.welders, name) or has_two(lot.procedures, name)
    :weld_outside_lot(weld) =>
      not lot.welds.has(weld) and (is_listed(weld, lot.welders) or is_listed(weld, lot.procedures))
    :no_welder(weld) => lot.welds.has(weld) and not is_listed(weld, lot.welders)
    :no_procedure(weld) => lot.welds.has(weld) and not is_listed(weld, lot.procedures)
    :empty_name(kind) => lot.has_empty_name(kind)
    :changed | :out_of_reach => false
  }
}

spec fn are_sound(lists: [Work], lot_welds: [Text]) -> Bool {
  lists.all_distinct(work => work.name) and every work in lists {
    every weld in work.welds { lot_welds.has(weld) }
  }
}

spec fn has_two(lists: [Work], name: Text) -> Bool {
  lists.map(work => work.name).count_of(name) > 1
}

spec fn is_listed(weld: Text, lists: [Work]) -> Bool {
  any work in lists { work.welds.has(weld) }
}

// It has the lot's own rules and welds. It has a group for the whole lot and for each list of work,
// under the same name, and no other group.
pub spec fn Roster.stands_for(self, lot: Lot) -> Bool {
  opaque

  @name == lot.name
    and @rules == lot.rules
    and has_exactly(@welds, lot.welds)
    and (any group in @groups { group.stands_for(:lot, lot.name, lot.welds) })
    and has_groups(@groups, :welder, lot.welders)
    and has_groups(@groups, :procedure, lot.procedures)
    and every group in @groups {
      group.stands_for(:lot, lot.name, lot.welds)
        or group.is_among(:welder, lot.welders)
        or group.is_among(:procedure, lot.procedures)
    }
}

// No group reaches outside the lot, and no weld is out of the reach of a rule.
pub spec fn Roster.is_covered(self) -> Bool {
  opaque

  @welds.size > 0
    and (every group in @groups {
      every weld in group.welds { @welds.has(weld) }
    })
    and every scope: Scope {
      if @rules.has_scope(scope) {
        every weld in @welds {
          any group in @groups { group.scope == scope and group.welds.has(weld) }
        }
      }
    }
}

// The lot has a name, and so has each of its welds and groups.
pub spec fn Roster.is_named(self) -> Bool {
  opaque

  @name != "" and not @welds.has("") and every group in @groups { group.name != "" }
}

// Each group's welds are in the order of the SHA-256 hashes of SEED:NAME, lowest first.
pub spec fn Roster.follows_seed(self, seed: u64) -> Bool {
  opaque

  every group in @groups { is_in_draw_order(group.welds.keys(), seed) }
}

spec fn is_in_draw_order(welds: [Text], seed: u64) -> Bool {
  every later in 0..welds.size {
    every earlier in 0..later {
      not rank(welds[later], seed).less(rank(welds[earlier], seed))
    }
  }
}

spec fn rank(weld: Text, seed: u64) -> [u8] { sha256.sha256_of(signed_decimal(seed) + ":" + weld) }

spec fn has_groups(groups: [Group], scope: Scope, lists: [Work]) -> Bool {
  every work in lists {
    any group in groups { group.stands_for(scope, work.name, work.welds) }
  }
}

spec fn Group.is_among(self, scope: Scope, lists: [Work]) -> Bool {
  any work in lists { @stands_for(scope, work.name, work.welds) }
}

spec fn Group.stands_for(self, scope: Scope, name: Str, welds: [Text]) -> Bool {
  @scope == scope and @name == name and has_exactly(@welds, welds)
}

spec fn has_exactly(set: Set<Text>, welds: [Text]) -> Bool {
  every weld: Text { set.has(weld) == welds.has(weld) }
}

// Two lots that one roster stands for differ only in how they're listed.
pub proof fn tells_lots_apart(roster: Roster, first: Lot, second: Lot) {
  require roster.stands_for(first), roster.stands_for(second)
  claim first.name == second.name and first.rules == second.rules
  claim every weld in first.welds { second.welds.has(weld) }
  claim has_all_of(second.welders, first.welders)
  claim has_all_of(second.procedures, first.procedures)
}

spec fn has_all_of(others: [Work], lists: [Work]) -> Bool {
  every work in lists {
    any other in others {
      other.name == work.name and every weld: Text { other.welds.has(weld) == work.welds.has(weld) }
    }
  }
}

fn groups_of(lists: [Work], scope: Scope, lot_welds: Set<Text>, seed: u64) -> List<Group>
    fails BadLot {
  claim succeeds == are_sound(lists, lot_welds.keys())
  claim if fails problem {
    (problem is :repeated_work(name) and has_two(lists, name))
      or (problem is :weld_outside_lot(weld) and is_listed(weld, lists) and not lot_welds.has(weld))
  }

  claim if succeeds {
    every group in result {
      every weld in group.welds { lot_welds.has(weld) }
    }
  }

  claim if succeeds { has_groups(result, scope, lists) }
  claim if succeeds {
    every group in result { group.is_among(scope, lists) }
  }

  claim if succeeds {
    every group in result { is_in_draw_order(group.welds.keys(), seed) }
  }

  if first_repeat(lists.map(work => work.name)) is some(name) { fail :repeated_work(name) }
  for work in lists {
    if work.welds.first_where(weld => not lot_welds.has(weld)) is some(weld) {
      fail :weld_outside_lot(weld)
    }
  }

  lists.map(work => Group { scope, name: work.name, welds: in_draw_order(work.welds, seed) })
}

// A weld's place comes from a hash of the seed and its own name, so an auditor can repeat a draw
// with any SHA-256 tool.
fn in_draw_order(welds: [Text], seed: u64) -> Set<Text> {
  claim has_exactly(result, welds)
  claim is_in_draw_order(result.keys(), seed)

  var ranked = welds.map(weld => (sha256.sha256("{seed}:{weld}"), weld))
  prove every each in ranked { each.0[..] == rank(each.1, seed) }
  ranked.sort()
  prove every each in ranked { each.0[..] == rank(each.1, seed) }
  prove every later in 0..ranked.size {
    every earlier in 0..later { not ranked[later].0[..].less(ranked[earlier].0[..]) }
  }

  names = ranked.map(((_, weld)) => weld)
  prove is_in_draw_order(names, seed)
  set = Set.of(names)
  proof order_survives(names, set.keys(), seed)
  prove every weld in welds { names.has(weld) }
  prove every weld in names { welds.has(weld) }
  set
}

fn first_repeat(names: [Text]) -> Text? {
  claim (result is none) == names.all_distinct(name => name)
  claim if result is some(name) { names.count_of(name) > 1 }

  var seen = Set<Text>()
  for at, name in names {
    invariant has_exactly(seen, names[..at]) and names[..at].all_distinct(each => each)

    if not seen.add(name) { return name }
  }

  none
}

fn first_unlisted(welds: [Text], lists: [Work]) -> Text? {
  claim if result is none {
    every weld in welds { is_listed(weld, lists) }
  }

  claim if result is some(weld) { welds.has(weld) and not is_listed(weld, lists) }

  listed = Set.of(lists.flat_map(work => work.welds))
  welds.first_where(weld => not listed.has(weld))
}
