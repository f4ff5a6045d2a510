// The lodge's record: its members, and what they've pledged and recited. Nothing here belongs to a
// particular reading. Readings are worked out from the record, in readings.stet.
import json { Json }
import text_search
import time { Date }
import unicode
import ./passage { Numbering, Passage, Quarter, passage_where, shared, without }

const more_days_than_any = 1 << 33

pub type Id = Int

// Quarters a week, up to a whole reading by hizb.
pub type Pace = Int where 1 <= it <= 240

// With no `pace`, it's learned from the log. A member who's resting is proposed nothing.
pub data Member { name: Text, pace: Pace? = none, is_resting: Bool = false }

// A special effort for a goal: the quarters that were pledged, where the page had proposed `usual`.
pub data Ratio { usual: Size, pledged: Size } where usual < pledged <= 240

// The day that a pledge was made, and how many quarters it had then.
pub data Origin { day: Date, quarters: Size }

// What's still to be recited of a pledge. Once it's handed on, the lodge no longer waits for it,
// but its member may still finish it. Toward their pace, it counts at its `ratio`, if it has one.
// One that an older version of the page saved has no `origin`.
pub data Pledge {
  member: Id,
  passage: Passage,
  due: Date,
  is_handed_on: Bool = false,
  ratio: Ratio? = none,
  origin: Origin? = none,
}

// `kept` has the parts of pledges that this settled, or took over when an entry was struck.
pub data Recitation { member: Id, passage: Passage, day: Date, kept: List<Pledge> = [] }

pub fn Pledge.is_late(self, today: Date) -> Bool { not @is_handed_on and @due < today }

// The lower this is, the sooner the lodge needs it. One that was handed on comes after any day.
fn Pledge.need(self) -> Int {
  Int(@due.day_number()) + if @is_handed_on { more_days_than_any } else { 0 }
}

pub proof fn need_goes_by_due_day(one: Pledge, other: Pledge) {
  claim (one.need() < other.need())
    == if one.is_handed_on == other.is_handed_on { one.due < other.due } else { other.is_handed_on }
}

// One quarter of a pledge, with all of that pledge's terms. The rules count these, since a pledge
// that's recited in parts is split up.
pub data Promise {
  member: Id,
  quarter: Quarter,
  due: Date,
  is_handed_on: Bool,
  ratio: Ratio?,
  origin: Origin?,
}

pub spec fn Pledge.makes(self, promise: Promise) -> Bool {
  @member == promise.member
    and @due == promise.due
    and @is_handed_on == promise.is_handed_on
    and @ratio == promise.ratio
    and @origin == promise.origin
    and @passage.has(promise.quarter)
}

pub spec fn Recitation.times_settled(self, promise: Promise) -> Int {
  @kept.count(pledge => pledge.makes(promise))
}

pub table Refusal    | message: Str {
  no_name            | "Enter a name."
  name_taken         | "Another member has that name. Add something to tell them apart."
  no_such_member     | "Choose a member from the list."
  member_has_entries | "A member who has recited or pledged can’t be removed."
  no_passage         | "Enter the numbers of the portions."
  day_to_come        | "That day hasn’t come yet. Log it as a pledge instead."
  day_gone_by        | "That day has gone by. Choose today or a later one."
  no_such_entry      | "That entry is no longer in the record."
  same_member        | "Choose someone other than the member who has it now."
  already_handed_on  | "That pledge has already been handed on."
  changed_meanwhile  | "The record has changed meanwhile, so nothing was done. Check it and try again."
  date_changed       | "The date has changed, and so have the proposals. Check them and try again."
}

pub type Record {
  pub readonly numbering: Numbering,
  pub readonly members: Map<Id, Member> = Map(),
  pub readonly pledges: Map<Id, Pledge> = Map(),
  pub readonly recitations: Map<Id, Recitation> = Map(),
  pub readonly next_id: Id = 1,
}
  claim every id, _ in @members { id < @next_id }
  claim every id, pledge in @pledges {
    id < @next_id and @members.has(pledge.member) and fits(pledge.passage, @numbering)
  }
  claim every _, recitation in @recitations {
    every pledge in recitation.kept {
      pledge.member == recitation.member and fits(pledge.passage, @numbering)
    }
  }
  claim every id, recitation in @recitations {
    id < @next_id and @members.has(recitation.member) and fits(recitation.passage, @numbering)
  }
  // These also bind any method that's added later. Nothing else counts as reciting, takes a
  // recitation away or rewrites it, or changes the pledges or the numbering.
  claim every method except [recite, finish, strike] { identical(@recitations, old @recitations) }
  claim every method except [strike] {
    every id, recitation in old @recitations { @recitations.get(id) == recitation }
  }
  claim every method except [pledge, hand_on, release, recite, settle, finish, strike] {
    identical(@pledges, old @pledges)
  }
  claim every method { @numbering == old @numbering }

pub Record is Json

pub fn Record.new(numbering: Numbering) -> Record { Record { numbering } }

fn fits(passage: Passage, numbering: Numbering) -> Bool {
  claim result
    == (passage.size > 0 and every quarter in passage { quarter < numbering.portions * 4 })

  not passage.is_empty() and passage.all(quarter => quarter < numbering.quarters())
}

pub spec fn Record.may_log(self, member: Id, passage: Passage) -> Bool {
  @members.has(member) and fits(passage, @numbering)
}

// How many times a quarter has been recited. The rules about readings are stated in terms of this.
pub spec fn Record.times_recited(self, quarter: Quarter) -> Int {
  @recitations.values().count(recitation => recitation.passage.has(quarter))
}

pub spec fn Record.times_recited_by(self, member: Id, quarter: Quarter) -> Int {
  @recitations.values().count(it => it.member == member and it.passage.has(quarter))
}

pub spec fn Record.recited_by(self, member: Id) -> [Recitation] {
  @recitations.values().filter(it => it.member == member)
}

pub spec fn Record.times_awaited(self, quarter: Quarter) -> Int {
  @pledges.values().count(pledge => not pledge.is_handed_on and pledge.passage.has(quarter))
}

pub spec fn Record.times_settled(self, promise: Promise) -> Int {
  @recitations.values().sum(it => it.times_settled(promise))
}

pub spec fn Record.times_promised(self, promise: Promise) -> Int {
  @pledges.values().count(pledge => pledge.makes(promise))
}

// How many of a member's pledges have a quarter, whether or not they've been handed on.
pub spec fn Record.times_pledged(self, member: Id, quarter: Quarter) -> Int {
  @pledges.values().count(pledge => pledge.member == member and pledge.passage.has(quarter))
}

spec fn Record.has_pledged(self, member: Id, quarter: Quarter) -> Bool {
  any _, pledge in @pledges { pledge.member == member and pledge.passage.has(quarter) }
}

// Whether the log has gained one entry since `before`, which is this one.
spec fn Record.has_gained(self, before: Record, member: Id, passage: Passage, day: Date) -> Bool {
  @recitations.size == before.recitations.size + 1
    and not before.recitations.has(before.next_id)
    and @recitations.get(before.next_id) is some(entry)
    and entry.member == member
    and entry.passage == passage
    and entry.day == day
}

pub fn Record.name_of(self, member: Id) -> Text {
  (@members.get(member) else panic("a member who has entries is never removed")).name
}

// Members are only ever listed by name, so that no list ranks them.
pub fn Record.members_by_name(self) -> List<Id> {
  claim every i in 1..result.size {
    text_search.fold(@members[result[i - 1]].name) <= text_search.fold(@members[result[i]].name)
  }

  by_name(@members)
}

fn by_name(members: Map<Id, Member>) -> List<Id> {
  claim is_permutation(result, members.keys())
  claim every i in 0..result.size {
    every j in 0..i { result[i] != result[j] }
  }

  claim every i in 1..result.size {
    text_search.fold(members[result[i - 1]].name) <= text_search.fold(members[result[i]].name)
  }

  members.keys().sorted_by(id => text_search.fold(members[id].name))
}

pub fn Record.member_named(self, name: Str) -> Id? {
  (wanted, exact) = (likeness(name), unicode.name_key(name))
  alike = @members.keys().filter(id => likeness(@members[id].name) == wanted)

  // An older record may have two members whose names look the same.
  alike.first_where(id => unicode.name_key(@members[id].name) == exact) else try alike.first()
}

// This is the same for names that differ only in case, spacing, the shape of an apostrophe or marks
// that don't show. Accents still count.
fn likeness(name: Str) -> Text {
  shown = unicode.split_where(name, unicode.is_default_ignorable).join("")
  unicode.name_key(unicode.words(shown).join(" ").replace("’", "'").replace("ʼ", "'"))
}

// Returns the member with their name trimmed, unless it's blank or someone else has it.
fn Record.checked(self, id: Id, member: Member) -> Member {
  name = unicode.trim(member.name)
  if likeness(name).is_empty() { fail Refusal.no_name }
  if (@member_named(name) else id) != id { fail Refusal.name_taken }
  Member { ..member, name }
}

pub fn Record.add_member(edit self, member: Member) -> Id {
  claim identical(@recitations, old @recitations)
  claim every other, it in old @members { @members.get(other) == it }

  id = copy @next_id
  @members[id] = @checked(id, member)
  @next_id += 1
  id
}

pub fn Record.change_member(edit self, id: Id, member: Member) {
  claim identical(self, Record { ..old self, members: @members })
  claim every other: Id {
    other == id or @members.get(other) == (old @members).get(other)
  }

  if not @members.has(id) { fail Refusal.no_such_member }
  @members[id] = @checked(id, member)
}

pub fn Record.has_entries(self, member: Id) -> Bool {
  @recitations.any((_, recitation) => recitation.member == member)
    or @pledges.any((_, pledge) => pledge.member == member)
}

pub fn Record.remove_member(edit self, id: Id) {
  claim identical(self, Record { ..old self, members: @members })
  claim every other: Id {
    other == id or @members.get(other) == (old @members).get(other)
  }

  if @has_entries(id) { fail Refusal.member_has_entries }
  _ = @members.swap_remove(id) else fail Refusal.no_such_member
}

pub fn Record.pledge(
  edit self,
  member: Id,
  passage: Passage,
  due: Date,
  today: Date,
  ratio: Ratio? = none,
) -> Id {
  spec made = Pledge {
    member,
    passage,
    due,
    ratio,
    origin: Origin { day: today, quarters: passage.size },
  }

  // A pledge alone never counts as done.
  claim identical(@recitations, old @recitations)
  claim succeeds == (@members.has(member) and fits(passage, @numbering) and due >= today)
  claim if succeeds { @pledges.get(result) == made }

  claim every id, pledge in old @pledges { @pledges.get(id) == pledge }
  claim if fails {
    identical(self, old self)
  } else {
    @pledges.values() == old @pledges.values() + [made]
  }

  if not @members.has(member) { fail Refusal.no_such_member }
  if not fits(passage, @numbering) { fail Refusal.no_passage }
  if due < today { fail Refusal.day_gone_by }
  origin = Origin { day: today, quarters: passage.size }
  @pledges[@next_id] = Pledge { member, passage, due, ratio, origin }
  @next_id += 1
  @next_id - 1
}

// Gives another member a pledge for the same passage. The first pledge stays, so that both can be
// finished, and only that one keeps its ratio.
pub fn Record.hand_on(edit self, id: Id, to: Id, due: Date, today: Date) -> Id {
  claim identical(@recitations, old @recitations)
  claim if fails { identical(self, old self) }
  claim succeeds
    == ((old @pledges).get(id) is some(pledge)
      and not pledge.is_handed_on
      and pledge.member != to
      and @members.has(to)
      and due >= today)
  claim if succeeds and (old @pledges).get(id) is some(pledge) {
    @pledges.get(id) == Pledge { ..pledge, is_handed_on: true }
      and @pledges.get(result) == Pledge {
        member: to,
        passage: pledge.passage,
        due,
        origin: Origin { day: today, quarters: pledge.passage.size },
      }
      and not (old @pledges).has(result)
  }

  claim if succeeds {
    every other: Id {
      other == id or other == result or @pledges.get(other) == (old @pledges).get(other)
    }
  }

  first = copy (@pledges.get(id) else fail Refusal.no_such_entry)
  if first.is_handed_on { fail Refusal.already_handed_on }
  if first.member == to { fail Refusal.same_member }
  second = @pledge(to, first.passage, due, today)
  @pledges[id].is_handed_on = true
  second
}

// All that the lodge is waiting for from one member.
pub fn Record.awaited_from(self, member: Id) -> Passage {
  theirs = @pledges.values().filter(pledge => pledge.member == member and not pledge.is_handed_on)
  passage_where(quarter => theirs.any(pledge => pledge.passage.has(quarter)))
}

// Lets a member off a pledge.
pub fn Record.release(edit self, id: Id) {
  claim identical(self, Record { ..old self, pledges: @pledges })
  claim succeeds == (old @pledges).has(id)
  claim not @pledges.has(id)
  claim every other: Id {
    other == id or @pledges.get(other) == (old @pledges).get(other)
  }

  _ = @pledges.swap_remove(id) else fail Refusal.no_such_entry
}

// Logs the whole of one pledge as recited on a day.
pub fn Record.finish(edit self, id: Id, day: Date) {
  claim succeeds == (old @pledges).has(id)
  claim if fails { identical(self, old self) }
  claim not @pledges.has(id)
  claim every other: Id {
    other == id or @pledges.get(other) == (old @pledges).get(other)
  }

  claim if (old @pledges).get(id) is some(pledge) {
    @has_gained(old self, pledge.member, pledge.passage, day)
  }

  claim if (old @pledges).get(id) is some(pledge) {
    every quarter: Quarter {
      @times_recited(quarter) == old @times_recited(quarter) + Int(pledge.passage.has(quarter))
    }
  }

  pledge = @pledges.swap_remove(id) else fail Refusal.no_such_entry
  @recitations[@next_id] = Recitation {
    member: pledge.member,
    passage: pledge.passage,
    day,
    kept: [pledge],
  }

  @next_id += 1
}

// Whether a member already has some of a passage logged for a day, as if it were being entered
// twice.
pub fn Record.has_logged(self, member: Id, passage: Passage, day: Date) -> Bool {
  @recitations.any(
    (_, it) => it.member == member and it.day == day and not shared(it.passage, passage).is_empty()
  )
}

// Logs a finished passage, and takes it off whatever that member had pledged. One that's dated
// after today is refused, since that's only a pledge.
pub fn Record.recite(edit self, member: Id, passage: Passage, day: Date, today: Date) -> Id {
  claim succeeds == (@members.has(member) and fits(passage, @numbering) and day <= today)
  claim if fails { identical(self, old self) }
  claim if succeeds {
    result == old @next_id and @has_gained(old self, member, passage, day)
  }

  claim if succeeds {
    every quarter: Quarter {
      @times_recited(quarter) == old @times_recited(quarter) + Int(passage.has(quarter))
    }
  }

  claim every id, pledge in old @pledges { pledge.member == member or @pledges.get(id) == pledge }

  // Each of its quarters comes off one of their pledges, if they have one, and no other does.
  claim if succeeds {
    every who: Id {
      every quarter: Quarter {
        @times_pledged(who, quarter)
          == max(0, old @times_pledged(who, quarter) - Int(who == member and passage.has(quarter)))
      }
    }
  }

  // The entry keeps just what came off.
  claim if succeeds {
    every quarter: Quarter {
      @recitations[result].kept.count(pledge => pledge.passage.has(quarter))
        == old @times_pledged(member, quarter) - @times_pledged(member, quarter)
    }
  }

  if not @members.has(member) { fail Refusal.no_such_member }
  if not fits(passage, @numbering) { fail Refusal.no_passage }
  if day > today { fail Refusal.day_to_come }
  kept = @settle(member, passage)
  @recitations[@next_id] = Recitation { member, passage, day, kept }
  @next_id += 1
  @next_id - 1
}

// Takes a passage off a member's pledges, and returns the parts that came off. A quarter that they
// pledged twice comes off just one, which is the one that the lodge needs soonest.
fn Record.settle(edit self, member: Id, passage: Passage) -> List<Pledge> {
  claim identical(self, Record { ..old self, pledges: @pledges })
  claim every id, pledge in old @pledges { pledge.member == member or @pledges.get(id) == pledge }
  claim every pledge in result { pledge.member == member and fits(pledge.passage, @numbering) }

  // What comes off the pledges is just what's returned.
  claim every promise: Promise {
    old @times_promised(promise)
      == @times_promised(promise) + result.count(pledge => pledge.makes(promise))
  }

  claim every who: Id {
    every quarter: Quarter {
      old @times_pledged(who, quarter)
        == @times_pledged(who, quarter)
          + if who == member { result.count(pledge => pledge.passage.has(quarter)) } else { 0 }
    }
  }

  // That's each quarter of the passage that they had pledged, once, and no other.
  claim every quarter: Quarter {
    result.count(pledge => pledge.passage.has(quarter))
      == Int(passage.has(quarter) and (old self).has_pledged(member, quarter))
  }

  var unmatched = copy passage, kept = List<Pledge>()
  order = @pledges_by_due()
  for turn, id in order {
    invariant every promise: Promise {
      old @times_promised(promise)
        == @times_promised(promise) + kept.count(pledge => pledge.makes(promise))
    }

    invariant every quarter: Quarter {
      kept.count(pledge => pledge.passage.has(quarter))
        == Int(passage.has(quarter) and not unmatched.has(quarter))
    }

    invariant every who: Id {
      every quarter: Quarter {
        old @times_pledged(who, quarter)
          == @times_pledged(who, quarter)
            + if who == member { kept.count(pledge => pledge.passage.has(quarter)) } else { 0 }
      }
    }

    invariant every quarter in unmatched { passage.has(quarter) }
    invariant every quarter in passage {
      unmatched.has(quarter) or (old self).has_pledged(member, quarter)
    }

    // The pledges to come are as they were, and those that are done with lack what's unmatched.
    invariant every later in order[turn..] { @pledges.get(later) == (old @pledges).get(later) }
    invariant every earlier in order[..turn] {
      if (old @pledges).get(earlier) is some(pledge) and pledge.member == member {
        every quarter in unmatched { not pledge.passage.has(quarter) }
      }
    }

    pledge = copy (@pledges.get(id) else continue)
    if pledge.member != member { continue }
    (done, rest) = (shared(pledge.passage, unmatched), without(pledge.passage, unmatched))
    if done.is_empty() { continue }
    unmatched = without(unmatched, done)
    kept.push(Pledge { ..pledge, passage: done })
    if rest.is_empty() { _ = @pledges.swap_remove(id) } else { @pledges[id].passage = rest }
  }

  kept
}

// The pledges' ids, from the one that's due first. Those that were handed on come last.
pub fn Record.pledges_by_due(self) -> List<Id> {
  claim is_permutation(result, @pledges.keys())
  claim every i in 0..result.size {
    every j in 0..i { result[i] != result[j] }
  }

  @pledges.keys().sorted_by(id => (@pledges[id].need(), id))
}

// How soon each of the pledges that have a quarter is needed.
spec fn needs(pledges: [Pledge], quarter: Quarter) -> [Int] {
  claim result.size == pledges.count(it => it.passage.has(quarter))

  pledges.filter(it => it.passage.has(quarter)).map(it => it.need())
}

spec fn are_sooner(offered: [Int], own: [Int]) -> Bool {
  offered.size > 0 and every one in offered {
    every other in own { one < other }
  }
}

// The parts of some pledges that are inside a passage, or those that are outside it.
fn parts_of(pledges: [Pledge], quarters: Passage, is_inside: Bool) -> List<Pledge> {
  claim every part in result {
    part.passage.size > 0 and any whole in pledges {
      part.member == whole.member and every quarter in part.passage { whole.passage.has(quarter) }
    }
  }

  claim every quarter: Quarter {
    needs(result, quarter)
      == if quarters.has(quarter) == is_inside { needs(pledges, quarter) } else { [] }
  }

  claim every promise: Promise {
    result.count(it => it.makes(promise))
      == if quarters.has(promise.quarter) == is_inside {
        pledges.count(it => it.makes(promise))
      } else {
        0
      }
  }

  var parts = List<Pledge>()
  for done, pledge in pledges {
    invariant every quarter: Quarter {
      needs(parts, quarter)
        == if quarters.has(quarter) == is_inside { needs(pledges[..done], quarter) } else { [] }
    }

    invariant every promise: Promise {
      parts.count(it => it.makes(promise))
        == if quarters.has(promise.quarter) == is_inside {
          pledges[..done].count(it => it.makes(promise))
        } else {
          0
        }
    }

    passage: Passage = pledge.passage.filter(quarter => quarters.has(quarter) == is_inside)
    if not passage.is_empty() { parts.push(Pledge { ..pledge, passage }) }
  }

  parts
}

// Whether this would have settled a loose pledge of a quarter, had that been open when it was
// logged. It would if it settled none, or one that's needed later.
pub fn Recitation.would_take(self, loose: [Pledge], quarter: Quarter) -> Bool {
  claim result
    == (@passage.has(quarter) and are_sooner(needs(loose, quarter), needs(@kept, quarter)))

  @passage.has(quarter)
    and loose.any(it => it.passage.has(quarter))
    and loose.all(
      it => not it.passage.has(quarter)
        or @kept.all(own => not own.passage.has(quarter) or it.need() < own.need())
    )
}

// Takes over those quarters of the loose pledges, and lets loose what it had settled for them.
fn Recitation.trade(edit self, edit loose: List<Pledge>) {
  claim identical(self, Recitation { ..old self, kept: @kept })
  claim every promise: Promise {
    spec (own, offered) = (old @times_settled(promise), (old loose).count(it => it.makes(promise)))
    (@times_settled(promise), loose.count(it => it.makes(promise)))
      == if (old self).would_take(old loose, promise.quarter) {
        (offered, own)
      } else {
        (own, offered)
      }
  }

  claim every quarter: Quarter {
    spec (own, offered) = (needs(old @kept, quarter), needs(old loose, quarter))
    (needs(@kept, quarter), needs(loose, quarter))
      == if (old self).would_take(old loose, quarter) { (offered, own) } else { (own, offered) }
  }

  // What's loose is only ever needed later, so an entry that had turned it down still would.
  claim every other: Recitation {
    every quarter: Quarter {
      other.would_take(old loose, quarter) or not other.would_take(loose, quarter)
    }
  }

  claim every quarter: Quarter { not @would_take(loose, quarter) }
  claim every member: Id {
    every numbering: Numbering {
      if are_for(old @kept, member, numbering) and are_for(old loose, member, numbering) {
        are_for(@kept, member, numbering) and are_for(loose, member, numbering)
      }
    }
  }

  taken: Passage = @passage.filter(quarter => @would_take(loose, quarter))
  if taken.is_empty() { return }
  given_up = parts_of(@kept, taken, true)
  @kept = parts_of(@kept, taken, false) + parts_of(loose, taken, true)
  loose = parts_of(loose, taken, false) + given_up
}

spec fn are_for(pledges: [Pledge], member: Id, numbering: Numbering) -> Bool {
  every it in pledges { it.member == member and fits(it.passage, numbering) }
}

pub spec fn Recitation.has_spare(self, quarter: Quarter) -> Bool {
  @passage.has(quarter) and needs(@kept, quarter).size == 0
}

// Whether no entry from `first` on has settled a quarter twice. Only one that's edited by hand has.
pub spec fn Record.settles_singly(self, first: Id, quarter: Quarter) -> Bool {
  every id, entry in @recitations { id < first or needs(entry.kept, quarter).size <= 1 }
}

// Ids are given out in the order of logging, whatever day an entry is for.
fn Record.logged_after(self, first: Id, member: Id) -> List<Id> {
  claim every id: Id {
    result.has(id) == (id > first and @recitations.get(id) is some(it) and it.member == member)
  }

  claim every i in 0..result.size {
    every j in 0..i { result[j] < result[i] }
  }

  @recitations.keys().filter(id => id > first and @recitations[id].member == member).sorted()
}

// The log without one entry, and the pledges that then have none to settle them. What it had
// settled is offered to each later entry of its member's in turn.
fn Record.without_entry(self, struck: Id) -> (Map<Id, Recitation>, List<Pledge>) {
  require @recitations.has(struck)
  spec member = @recitations[struck].member
  claim every id: Id { result.0.has(id) == (id != struck and @recitations.has(id)) }
  claim are_for(result.1, member, @numbering)
  claim every id, entry in result.0 {
    spec was = @recitations[id]
    are_for(entry.kept, was.member, @numbering)
      and identical(
        entry,
        if id > struck and was.member == member {
          Recitation { ..was, kept: entry.kept }
        } else {
          was
        },
      )
  }

  claim every promise: Promise {
    result.0.values().sum(it => it.times_settled(promise)) + result.1.count(it => it.makes(promise))
      == @times_settled(promise)
  }

  claim every id, entry in result.0 {
    every promise: Promise {
      entry.passage.has(promise.quarter)
        or entry.times_settled(promise) == @recitations[id].times_settled(promise)
    }
  }

  claim every id, entry in result.0 {
    every quarter: Quarter {
      id < struck or entry.member != member or not entry.would_take(result.1, quarter)
    }
  }

  claim if every id, _ in @recitations { id <= struck } { result.1 == @recitations[struck].kept }

  // One pledge of a quarter stays loose, unless a later entry had settled none.
  claim every quarter: Quarter {
    spec is_taken = any id, entry in @recitations {
      id > struck and entry.member == member and entry.has_spare(quarter)
    }

    if @settles_singly(struck, quarter) {
      needs(result.1, quarter).size
        == if is_taken { 0 } else { needs(@recitations[struck].kept, quarter).size }
    }
  }

  var entries = copy @recitations
  gone = entries.swap_remove(struck) else panic("it was there")
  later = @logged_after(struck, gone.member)
  var loose = copy gone.kept
  for done, heir in later {
    invariant are_for(loose, member, @numbering)
    invariant every _, entry in entries { are_for(entry.kept, entry.member, @numbering) }
    invariant every id in later[..done] {
      entries.has(id) and every quarter: Quarter { not entries[id].would_take(loose, quarter) }
    }

    invariant every id in later[done..] { entries.get(id) == @recitations.get(id) }
    invariant done > 0 or loose == gone.kept
    invariant every quarter: Quarter {
      if @settles_singly(struck, quarter) {
        needs(loose, quarter).size
          == if later[..done].any(id => @recitations[id].has_spare(quarter)) {
            0
          } else {
            needs(gone.kept, quarter).size
          }
      }
    }

    entries[heir].trade(edit loose)
  }

  (entries, loose)
}

// What would be pledged again if a recitation were struck.
pub fn Record.reopened_by(self, struck: Id) -> List<Pledge> {
  require @recitations.has(struck)

  @without_entry(struck).1
}

// Takes out a recitation that was logged by mistake. Its member's later entries settle what they
// would have without it, and the pledges that are left over are open again.
pub fn Record.strike(edit self, id: Id) {
  claim succeeds == (old @recitations).has(id)
  claim if fails { identical(self, old self) }
  claim every other: Id {
    @recitations.has(other) == (other != id and (old @recitations).has(other))
  }

  claim every other, entry in @recitations {
    entry == Recitation { ..(old @recitations)[other], kept: entry.kept }
  }

  claim every other: Id {
    other >= id or @recitations.get(other) == (old @recitations).get(other)
  }

  claim every other, pledge in old @pledges { @pledges.get(other) == pledge }
  claim if succeeds {
    @pledges.values() == old @pledges.values() + (old self).reopened_by(id)
  }

  if not @recitations.has(id) { fail Refusal.no_such_entry }
  (entries, reopened) = @without_entry(id)
  @recitations = entries
  for done, pledge in reopened {
    invariant @pledges.values() == old @pledges.values() + reopened[..done]

    @pledges[@next_id] = pledge
    @next_id += 1
  }
}
