// The lodge's record: its members, and what they've pledged and recited. Nothing here belongs to a
// particular reading. Readings are worked out from the record, in readings.stet.
import json { Json }
import text_search
import time { Date }
import unicode
import ./passage { Numbering, Passage, Quarter, passage_where, shared, without }

pub type Id = Int

// Quarters a week, up to a whole reading by hizb.
pub type Pace = Int where 1 <= it <= 240

// With no `pace`, it's learned from the log. A member who's resting is proposed nothing.
pub data Member { name: Text, pace: Pace? = none, is_resting: Bool = false }

// A special effort for a goal: the quarters that were pledged, where the page had proposed `usual`.
pub data Ratio { usual: Size, pledged: Size } where usual < pledged <= 240

// What's still to be recited of a pledge. Once it's handed on, the lodge no longer waits for it,
// but its member may still finish it. Toward their pace, it counts at its `ratio`, if it has one.
pub data Pledge {
  member: Id,
  passage: Passage,
  due: Date,
  is_handed_on: Bool = false,
  ratio: Ratio? = none,
}

// `kept` has the parts of pledges that this settled, or took over from an entry that was struck.
pub data Recitation { member: Id, passage: Passage, day: Date, kept: List<Pledge> = [] }

pub fn Pledge.is_late(self, today: Date) -> Bool { not @is_handed_on and @due < today }

// One quarter of a pledge, with all of that pledge's terms. The rules count these, since a pledge
// that's recited in parts is split up.
pub data Promise { member: Id, quarter: Quarter, due: Date, is_handed_on: Bool, ratio: Ratio? }

pub spec fn Pledge.makes(self, promise: Promise) -> Bool {
  @member == promise.member
    and @due == promise.due
    and @is_handed_on == promise.is_handed_on
    and @ratio == promise.ratio
    and @passage.has(promise.quarter)
}

pub spec fn Recitation.times_settled(self, promise: Promise) -> Int {
  @kept.count(pledge => pledge.makes(promise))
}

pub table Refusal    | message: Str {
  no_name            | "Enter a name."
  name_taken         | "Another member has that name. Add something to tell them apart."
  no_such_member     | "Choose a member from the list."
  member_has_entries | "A member who has recited or pledged can’t be removed."
  no_passage         | "Enter the numbers of the portions."
  day_to_come        | "That day hasn’t come yet. Log it as a pledge instead."
  day_gone_by        | "That day has gone by. Choose today or a later one."
  no_such_entry      | "That entry is no longer in the record."
  same_member        | "Choose someone other than the member who has it now."
  already_handed_on  | "That pledge has already been handed on."
  changed_meanwhile  | "The record has changed meanwhile, so nothing was done. Check it and try again."
}

pub type Record {
  pub readonly numbering: Numbering,
  pub readonly members: Map<Id, Member> = Map(),
  pub readonly pledges: Map<Id, Pledge> = Map(),
  pub readonly recitations: Map<Id, Recitation> = Map(),
  pub readonly next_id: Id = 1,
}
  claim every id, _ in @members { id < @next_id }
  claim every id, pledge in @pledges {
    id < @next_id and @members.has(pledge.member) and fits(pledge.passage, @numbering)
  }
  claim every _, recitation in @recitations {
    every pledge in recitation.kept {
      pledge.member == recitation.member and fits(pledge.passage, @numbering)
    }
  }
  claim every id, recitation in @recitations {
    id < @next_id and @members.has(recitation.member) and fits(recitation.passage, @numbering)
  }
  // These also bind any method that's added later. Nothing else counts as reciting, takes a
  // recitation away or rewrites it, or changes the pledges or the numbering.
  claim every method except [recite, finish, strike] { identical(@recitations, old @recitations) }
  claim every method except [strike] {
    every id, recitation in old @recitations { @recitations.get(id) == recitation }
  }
  claim every method except [pledge, hand_on, release, recite, settle, finish, strike] {
    identical(@pledges, old @pledges)
  }
  claim every method { @numbering == old @numbering }

pub Record is Json

pub fn Record.new(numbering: Numbering) -> Record { Record { numbering } }

fn fits(passage: Passage, numbering: Numbering) -> Bool {
  claim result
    == (passage.size > 0 and every quarter in passage { quarter < numbering.portions * 4 })

  not passage.is_empty() and passage.all(quarter => quarter < numbering.quarters())
}

pub spec fn Record.may_log(self, member: Id, passage: Passage) -> Bool {
  @members.has(member) and fits(passage, @numbering)
}

// How many times a quarter has been recited. The rules about readings are stated in terms of this.
pub spec fn Record.times_recited(self, quarter: Quarter) -> Int {
  @recitations.values().count(recitation => recitation.passage.has(quarter))
}

pub spec fn Record.times_recited_by(self, member: Id, quarter: Quarter) -> Int {
  @recitations.values().count(it => it.member == member and it.passage.has(quarter))
}

pub spec fn Record.recited_by(self, member: Id) -> [Recitation] {
  @recitations.values().filter(it => it.member == member)
}

pub spec fn Record.times_awaited(self, quarter: Quarter) -> Int {
  @pledges.values().count(pledge => not pledge.is_handed_on and pledge.passage.has(quarter))
}

pub spec fn Record.times_promised(self, promise: Promise) -> Int {
  @pledges.values().count(pledge => pledge.makes(promise))
}

// How many of a member's pledges have a quarter, whether or not they've been handed on.
pub spec fn Record.times_pledged(self, member: Id, quarter: Quarter) -> Int {
  @pledges.values().count(pledge => pledge.member == member and pledge.passage.has(quarter))
}

spec fn Record.has_pledged(self, member: Id, quarter: Quarter) -> Bool {
  any _, pledge in @pledges { pledge.member == member and pledge.passage.has(quarter) }
}

// Whether the log has gained one entry since `before`, which is this one.
spec fn Record.has_gained(self, before: Record, member: Id, passage: Passage, day: Date) -> Bool {
  @recitations.size == before.recitations.size + 1
    and not before.recitations.has(before.next_id)
    and @recitations.get(before.next_id) is some(entry)
    and entry.member == member
    and entry.passage == passage
    and entry.day == day
}

pub fn Record.name_of(self, member: Id) -> Text {
  (@members.get(member) else panic("a member who has entries is never removed")).name
}

// Members are only ever listed by name, so that no list ranks them.
pub fn Record.members_by_name(self) -> List<Id> {
  claim every i in 1..result.size {
    text_search.fold(@members[result[i - 1]].name) <= text_search.fold(@members[result[i]].name)
  }

  by_name(@members)
}

fn by_name(members: Map<Id, Member>) -> List<Id> {
  claim is_permutation(result, members.keys())
  claim every i in 0..result.size {
    every j in 0..i { result[i] != result[j] }
  }

  claim every i in 1..result.size {
    text_search.fold(members[result[i - 1]].name) <= text_search.fold(members[result[i]].name)
  }

  members.keys().sorted_by(id => text_search.fold(members[id].name))
}

pub fn Record.member_named(self, name: Str) -> Id? {
  (wanted, exact) = (likeness(name), unicode.name_key(name))
  alike = @members.keys().filter(id => likeness(@members[id].name) == wanted)

  // An older record may have two members whose names look the same.
  alike.first_where(id => unicode.name_key(@members[id].name) == exact) else try alike.first()
}

// This is the same for names that differ only in case, spacing, the shape of an apostrophe or marks
// that don't show. Accents still count.
fn likeness(name: Str) -> Text {
  shown = unicode.split_where(name, unicode.is_default_ignorable).join("")
  unicode.name_key(unicode.words(shown).join(" ").replace("’", "'").replace("ʼ", "'"))
}

// Returns the member with their name trimmed, unless it's blank or someone else has it.
fn Record.checked(self, id: Id, member: Member) -> Member {
  name = unicode.trim(member.name)
  if likeness(name).is_empty() { fail Refusal.no_name }
  if (@member_named(name) else id) != id { fail Refusal.name_taken }
  Member { ..member, name }
}

pub fn Record.add_member(edit self, member: Member) -> Id {
  claim identical(@recitations, old @recitations)
  claim every other, it in old @members { @members.get(other) == it }

  id = copy @next_id
  @members[id] = @checked(id, member)
  @next_id += 1
  id
}

pub fn Record.change_member(edit self, id: Id, member: Member) {
  claim identical(self, Record { ..old self, members: @members })
  claim every other: Id {
    other == id or @members.get(other) == (old @members).get(other)
  }

  if not @members.has(id) { fail Refusal.no_such_member }
  @members[id] = @checked(id, member)
}

pub fn Record.has_entries(self, member: Id) -> Bool {
  @recitations.any((_, recitation) => recitation.member == member)
    or @pledges.any((_, pledge) => pledge.member == member)
}

pub fn Record.remove_member(edit self, id: Id) {
  claim identical(self, Record { ..old self, members: @members })
  claim every other: Id {
    other == id or @members.get(other) == (old @members).get(other)
  }

  if @has_entries(id) { fail Refusal.member_has_entries }
  _ = @members.swap_remove(id) else fail Refusal.no_such_member
}

pub fn Record.pledge(
  edit self,
  member: Id,
  passage: Passage,
  due: Date,
  today: Date,
  ratio: Ratio? = none,
) -> Id {
  // A pledge alone never counts as done.
  claim identical(@recitations, old @recitations)
  claim succeeds == (@members.has(member) and fits(passage, @numbering) and due >= today)
  claim if succeeds {
    @pledges.get(result) == Pledge { member, passage, due, ratio }
  }

  claim every id, pledge in old @pledges { @pledges.get(id) == pledge }
  claim if fails {
    identical(self, old self)
  } else {
    @pledges.values() == old @pledges.values() + [Pledge { member, passage, due, ratio }]
  }

  if not @members.has(member) { fail Refusal.no_such_member }
  if not fits(passage, @numbering) { fail Refusal.no_passage }
  if due < today { fail Refusal.day_gone_by }
  @pledges[@next_id] = Pledge { member, passage, due, ratio }
  @next_id += 1
  @next_id - 1
}

// Gives another member a pledge for the same passage. The first pledge stays, so that both can be
// finished, and only that one keeps its ratio.
pub fn Record.hand_on(edit self, id: Id, to: Id, due: Date, today: Date) -> Id {
  claim identical(@recitations, old @recitations)
  claim if fails { identical(self, old self) }
  claim succeeds
    == ((old @pledges).get(id) is some(pledge)
      and not pledge.is_handed_on
      and pledge.member != to
      and @members.has(to)
      and due >= today)
  claim if succeeds and (old @pledges).get(id) is some(pledge) {
    @pledges.get(id) == Pledge { ..pledge, is_handed_on: true }
      and @pledges.get(result) == Pledge { member: to, passage: pledge.passage, due }
      and not (old @pledges).has(result)
  }

  claim if succeeds {
    every other: Id {
      other == id or other == result or @pledges.get(other) == (old @pledges).get(other)
    }
  }

  first = copy (@pledges.get(id) else fail Refusal.no_such_entry)
  if first.is_handed_on { fail Refusal.already_handed_on }
  if first.member == to { fail Refusal.same_member }
  second = @pledge(to, first.passage, due, today)
  @pledges[id].is_handed_on = true
  second
}

// All that the lodge is waiting for from one member.
pub fn Record.awaited_from(self, member: Id) -> Passage {
  theirs = @pledges.values().filter(pledge => pledge.member == member and not pledge.is_handed_on)
  passage_where(quarter => theirs.any(pledge => pledge.passage.has(quarter)))
}

// Lets a member off a pledge.
pub fn Record.release(edit self, id: Id) {
  claim identical(self, Record { ..old self, pledges: @pledges })
  claim succeeds == (old @pledges).has(id)
  claim not @pledges.has(id)
  claim every other: Id {
    other == id or @pledges.get(other) == (old @pledges).get(other)
  }

  _ = @pledges.swap_remove(id) else fail Refusal.no_such_entry
}

// Logs the whole of one pledge as recited on a day.
pub fn Record.finish(edit self, id: Id, day: Date) {
  claim succeeds == (old @pledges).has(id)
  claim if fails { identical(self, old self) }
  claim not @pledges.has(id)
  claim every other: Id {
    other == id or @pledges.get(other) == (old @pledges).get(other)
  }

  claim if (old @pledges).get(id) is some(pledge) {
    @has_gained(old self, pledge.member, pledge.passage, day)
  }

  claim if (old @pledges).get(id) is some(pledge) {
    every quarter: Quarter {
      @times_recited(quarter) == old @times_recited(quarter) + Int(pledge.passage.has(quarter))
    }
  }

  pledge = @pledges.swap_remove(id) else fail Refusal.no_such_entry
  @recitations[@next_id] = Recitation {
    member: pledge.member,
    passage: pledge.passage,
    day,
    kept: [pledge],
  }

  @next_id += 1
}

// Whether a member already has some of a passage logged for a day, as if it were being entered
// twice.
pub fn Record.has_logged(self, member: Id, passage: Passage, day: Date) -> Bool {
  @recitations.any(
    (_, it) => it.member == member and it.day == day and not shared(it.passage, passage).is_empty()
  )
}

// Logs a finished passage, and takes it off whatever that member had pledged. One that's dated
// after today is refused, since that's only a pledge.
pub fn Record.recite(edit self, member: Id, passage: Passage, day: Date, today: Date) -> Id {
  claim succeeds == (@members.has(member) and fits(passage, @numbering) and day <= today)
  claim if fails { identical(self, old self) }
  claim if succeeds {
    result == old @next_id and @has_gained(old self, member, passage, day)
  }

  claim if succeeds {
    every quarter: Quarter {
      @times_recited(quarter) == old @times_recited(quarter) + Int(passage.has(quarter))
    }
  }

  claim every id, pledge in old @pledges { pledge.member == member or @pledges.get(id) == pledge }

  // Each of its quarters comes off one of their pledges, if they have one, and no other does.
  claim if succeeds {
    every who: Id {
      every quarter: Quarter {
        @times_pledged(who, quarter)
          == max(0, old @times_pledged(who, quarter) - Int(who == member and passage.has(quarter)))
      }
    }
  }

  // The entry keeps just what came off.
  claim if succeeds {
    every quarter: Quarter {
      @recitations[result].kept.count(pledge => pledge.passage.has(quarter))
        == old @times_pledged(member, quarter) - @times_pledged(member, quarter)
    }
  }

  if not @members.has(member) { fail Refusal.no_such_member }
  if not fits(passage, @numbering) { fail Refusal.no_passage }
  if day > today { fail Refusal.day_to_come }
  kept = @settle(member, passage)
  @recitations[@next_id] = Recitation { member, passage, day, kept }
  @next_id += 1
  @next_id - 1
}

// Takes a passage off a member's pledges, and returns the parts that came off. A quarter that they
// pledged twice comes off just one, which is the one that the lodge needs soonest.
fn Record.settle(edit self, member: Id, passage: Passage) -> List<Pledge> {
  claim identical(self, Record { ..old self, pledges: @pledges })
  claim every id, pledge in old @pledges { pledge.member == member or @pledges.get(id) == pledge }
  claim every pledge in result { pledge.member == member and fits(pledge.passage, @numbering) }

  // What comes off the pledges is just what's returned.
  claim every promise: Promise {
    old @times_promised(promise)
      == @times_promised(promise) + result.count(pledge => pledge.makes(promise))
  }

  claim every who: Id {
    every quarter: Quarter {
      old @times_pledged(who, quarter)
        == @times_pledged(who, quarter)
          + if who == member { result.count(pledge => pledge.passage.has(quarter)) } else { 0 }
    }
  }

  // That's each quarter of the passage that they had pledged, once, and no other.
  claim every quarter: Quarter {
    result.count(pledge => pledge.passage.has(quarter))
      == Int(passage.has(quarter) and (old self).has_pledged(member, quarter))
  }

  var unmatched = copy passage, kept = List<Pledge>()
  order = @pledges_by_due()
  for turn, id in order {
    invariant every promise: Promise {
      old @times_promised(promise)
        == @times_promised(promise) + kept.count(pledge => pledge.makes(promise))
    }

    invariant every quarter: Quarter {
      kept.count(pledge => pledge.passage.has(quarter))
        == Int(passage.has(quarter) and not unmatched.has(quarter))
    }

    invariant every who: Id {
      every quarter: Quarter {
        old @times_pledged(who, quarter)
          == @times_pledged(who, quarter)
            + if who == member { kept.count(pledge => pledge.passage.has(quarter)) } else { 0 }
      }
    }

    invariant every quarter in unmatched { passage.has(quarter) }
    invariant every quarter in passage {
      unmatched.has(quarter) or (old self).has_pledged(member, quarter)
    }

    // The pledges to come are as they were, and those that are done with lack what's unmatched.
    invariant every later in order[turn..] { @pledges.get(later) == (old @pledges).get(later) }
    invariant every earlier in order[..turn] {
      if (old @pledges).get(earlier) is some(pledge) and pledge.member == member {
        every quarter in unmatched { not pledge.passage.has(quarter) }
      }
    }

    pledge = copy (@pledges.get(id) else continue)
    if pledge.member != member { continue }
    (done, rest) = (shared(pledge.passage, unmatched), without(pledge.passage, unmatched))
    if done.is_empty() { continue }
    unmatched = without(unmatched, done)
    kept.push(Pledge { ..pledge, passage: done })
    if rest.is_empty() { _ = @pledges.swap_remove(id) } else { @pledges[id].passage = rest }
  }

  kept
}

// The pledges' ids, from the one that's due first. Those that were handed on come last.
pub fn Record.pledges_by_due(self) -> List<Id> {
  claim is_permutation(result, @pledges.keys())
  claim every i in 0..result.size {
    every j in 0..i { result[i] != result[j] }
  }

  @pledges.keys().sorted_by(id => (@pledges[id].is_handed_on, @pledges[id].due.day_number(), id))
}

// Whether this has a quarter, and has settled no pledge for it.
fn Recitation.has_spare(self, quarter: Quarter) -> Bool {
  claim result == (@passage.has(quarter) and @kept.count(it => it.passage.has(quarter)) == 0)

  @passage.has(quarter) and not @kept.any(pledge => pledge.passage.has(quarter))
}

spec fn Record.could_take_over(self, other: Id, struck: Id, quarter: Quarter) -> Bool {
  other > struck
    and @recitations.get(other) is some(entry)
    and entry.member == @recitations[struck].member
    and entry.has_spare(quarter)
}

// The entry that takes over a quarter from one that's struck. Ids are given out in the order of
// logging, whatever day an entry is for.
pub fn Record.heir(self, struck: Id, quarter: Quarter) -> Id? {
  require @recitations.has(struck)
  claim if result is some(id) { @could_take_over(id, struck, quarter) }
  claim every other: Id {
    if @could_take_over(other, struck, quarter) { result is some(id) and id <= other }
  }

  member = @recitations[struck].member
  @recitations.keys()
    .filter(
      id => id > struck
        and @recitations[id].member == member
        and @recitations[id].has_spare(quarter)
    )
    .min()
}

// The heir of each quarter in turn.
fn Record.heirs(self, struck: Id) -> List<Id?> {
  require @recitations.has(struck)
  claim result.size == 240
  claim every quarter: Quarter { result[quarter] == @heir(struck, quarter) }

  List.filled_by(240, quarter => @heir(struck, quarter))
}

// The parts of some pledges that go to one heir, or that have none.
fn parts_for(heir: Id?, heirs: [Id?], pledges: [Pledge]) -> List<Pledge> {
  require heirs.size == 240
  claim every part in result {
    part.passage.size > 0 and any whole in pledges {
      part.member == whole.member and every quarter in part.passage { whole.passage.has(quarter) }
    }
  }

  claim every promise: Promise {
    result.count(it => it.makes(promise))
      == if heirs[promise.quarter] == heir { pledges.count(it => it.makes(promise)) } else { 0 }
  }

  claim every quarter: Quarter {
    result.count(it => it.passage.has(quarter))
      == if heirs[quarter] == heir { pledges.count(it => it.passage.has(quarter)) } else { 0 }
  }

  var parts = List<Pledge>()
  for pledge in pledges {
    passage: Passage = pledge.passage.filter(quarter => heirs[quarter] == heir)
    if not passage.is_empty() { parts.push(Pledge { ..pledge, passage }) }
  }

  parts
}

// Gives each heir its parts of the pledges that a struck entry had settled.
fn pass_on(edit entries: Map<Id, Recitation>, heirs: [Id?], settled: [Pledge]) {
  require heirs.size == 240
  proved require every heir in heirs {
    if heir is some(id) { entries.has(id) }
  }

  claim every id: Id { entries.has(id) == (old entries).has(id) }
  claim every id, entry in entries {
    spec was = (old entries)[id]
    identical(entry, if heirs.has(some(id)) { Recitation { ..was, kept: entry.kept } } else { was })
  }

  claim every id, entry in entries {
    if heirs.has(some(id)) {
      entry.kept == (old entries)[id].kept + parts_for(id, heirs, settled)
    }
  }

  takers = Set.of(heirs.filter_map(it => it)).keys()
  for done, heir in takers {
    invariant every id: Id { entries.has(id) == (old entries).has(id) }
    invariant every id, entry in entries {
      spec was = (old entries)[id]
      identical(
        entry,
        if takers[..done].has(id) { Recitation { ..was, kept: entry.kept } } else { was },
      )
    }

    invariant every id in takers[..done] {
      entries[id].kept == (old entries)[id].kept + parts_for(id, heirs, settled)
    }

    entries[heir].kept.append(parts_for(heir, heirs, settled))
  }
}

// What would be pledged again if a recitation were struck.
pub fn Record.reopened_by(self, struck: Id) -> List<Pledge> {
  require @recitations.has(struck)
  spec entry = @recitations[struck]
  claim every pledge in result { pledge.member == entry.member }
  claim every promise: Promise {
    result.count(it => it.makes(promise))
      == if @heir(struck, promise.quarter) is none { entry.times_settled(promise) } else { 0 }
  }

  claim every quarter: Quarter {
    result.count(it => it.passage.has(quarter))
      == if @heir(struck, quarter) is none {
        entry.kept.count(it => it.passage.has(quarter))
      } else {
        0
      }
  }

  parts_for(none, @heirs(struck), @recitations[struck].kept)
}

// Takes out a recitation that was logged by mistake. Each quarter that it had settled passes to its
// heir, or is pledged again if it has none.
pub fn Record.strike(edit self, id: Id) {
  claim succeeds == (old @recitations).has(id)
  claim if fails { identical(self, old self) }
  claim every other: Id {
    @recitations.has(other) == (other != id and (old @recitations).has(other))
  }

  claim every other, entry in @recitations {
    entry == Recitation { ..(old @recitations)[other], kept: entry.kept }
  }

  claim every other: Id {
    other >= id or @recitations.get(other) == (old @recitations).get(other)
  }

  claim every other, pledge in old @pledges { @pledges.get(other) == pledge }
  claim if succeeds {
    @pledges.values() == old @pledges.values() + (old self).reopened_by(id)
  }

  // Every other entry keeps what it had settled, and gains just what it's the heir to.
  claim if (old @recitations).get(id) is some(struck) {
    every other, entry in @recitations {
      every promise: Promise {
        entry.times_settled(promise)
          == (old @recitations)[other].times_settled(promise)
            + if (old self).heir(id, promise.quarter) == other {
              struck.times_settled(promise)
            } else {
              0
            }
      }
    }
  }

  if not @recitations.has(id) { fail Refusal.no_such_entry }
  (heirs, reopened) = (@heirs(id), @reopened_by(id))
  struck = @recitations.swap_remove(id) else panic("it was there")
  pass_on(edit @recitations, heirs, struck.kept)
  for done, pledge in reopened {
    invariant @pledges.values() == old @pledges.values() + reopened[..done]

    @pledges[@next_id] = pledge
    @next_id += 1
  }
}
