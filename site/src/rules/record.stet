// The lodge's record: its members, and what they've pledged and recited. Nothing here belongs to a
// particular reading. Readings are worked out from the record, in readings.stet.
//
// This file has what's saved, and the ways to pledge and to recite. The rest is in its parts.
part record/members, record/settling, record/striking, record/proof_words

import json { Json }
import text_search
import time { Date }
import unicode
import ./passage { Numbering, Passage, Quarter, passage_where, shared, without }

pub type Id = Int

// Quarters a week, up to a whole reading by hizb.
pub type Pace = Int where 1 <= it <= 240

// With no `pace`, it's learned from the log. A member who's resting is proposed nothing.
pub data Member { name: Text, pace: Pace? = none, is_resting: Bool = false }

// A special effort for a goal: the quarters that were pledged, where the page had proposed `usual`.
pub data Ratio { usual: Size, pledged: Size } where usual < pledged <= 240

// The day that a pledge was made, and how many quarters it had then.
pub data Origin { day: Date, quarters: Size }

// What's still to be recited of a pledge. Once it's handed on, the lodge no longer waits for it,
// but its member may still finish it. Toward their pace, it counts at its `ratio`, if it has one.
// One that an older version of the page saved has no `origin`.
pub data Pledge {
  member: Id,
  passage: Passage,
  due: Date,
  is_handed_on: Bool = false,
  ratio: Ratio? = none,
  origin: Origin? = none,
}

// `kept` has the parts of pledges that this settled, or took over when an entry was struck.
pub data Recitation { member: Id, passage: Passage, day: Date, kept: List<Pledge> = [] }

pub fn Pledge.is_late(self, today: Date) -> Bool { not @is_handed_on and @due < today }

pub table Refusal    | message: Str {
  no_name            | "Enter a name."
  name_taken         | "Another member has that name. Add something to tell them apart."
  no_such_member     | "Choose a member from the list."
  member_has_entries | "A member who has recited or pledged can’t be removed."
  no_passage         | "Enter the numbers of the portions."
  day_to_come        | "That day hasn’t come yet. Log it as a pledge instead."
  day_gone_by        | "That day has gone by. Choose today or a later one."
  no_such_entry      | "That entry is no longer in the record."
  same_member        | "Choose someone other than the member who has it now."
  already_handed_on  | "That pledge has already been handed on."
  changed_meanwhile  | "The record has changed meanwhile, so nothing was done. Check it and try again."
  date_changed       | "The date has changed, and so have the proposals. Check them and try again."
}

pub type Record {
  pub readonly numbering: Numbering,
  pub readonly members: Map<Id, Member> = Map(),
  pub readonly pledges: Map<Id, Pledge> = Map(),
  pub readonly recitations: Map<Id, Recitation> = Map(),
  pub readonly next_id: Id = 1,
}
  claim every id, _ in @members { id < @next_id }
  claim every id, pledge in @pledges {
    id < @next_id and @members.has(pledge.member) and fits(pledge.passage, @numbering)
  }
  claim every _, recitation in @recitations {
    every pledge in recitation.kept {
      pledge.member == recitation.member and fits(pledge.passage, @numbering)
    }
  }
  claim every id, recitation in @recitations {
    id < @next_id and @members.has(recitation.member) and fits(recitation.passage, @numbering)
  }
  // These also bind any method that's added later. Nothing else counts as reciting, so a pledge
  // alone never does. Nor does anything else take a recitation away or rewrite it, or change the
  // pledges or the numbering.
  claim every method except [recite, finish, strike] { identical(@recitations, old @recitations) }
  claim every method except [strike] {
    every id, recitation in old @recitations { @recitations.get(id) == recitation }
  }
  claim every method except [pledge, hand_on, release, recite, settle, finish, strike] {
    identical(@pledges, old @pledges)
  }
  claim every method { @numbering == old @numbering }

pub Record is Json

pub fn Record.new(numbering: Numbering) -> Record { Record { numbering } }

fn fits(passage: Passage, numbering: Numbering) -> Bool {
  claim result
    == (passage.size > 0 and every quarter in passage { quarter < numbering.portions * 4 })

  not passage.is_empty() and passage.all(quarter => quarter < numbering.quarters())
}

pub fn Record.pledge(
  edit self,
  member: Id,
  passage: Passage,
  due: Date,
  today: Date,
  ratio: Ratio? = none,
) -> Id {
  spec made = Pledge {
    member,
    passage,
    due,
    ratio,
    origin: Origin { day: today, quarters: passage.size },
  }

  claim succeeds == (@members.has(member) and fits(passage, @numbering) and due >= today)
  claim if succeeds { @pledges.get(result) == made }

  claim every id, pledge in old @pledges { @pledges.get(id) == pledge }
  claim if fails {
    identical(self, old self)
  } else {
    @pledges.values() == old @pledges.values() + [made]
  }

  if not @members.has(member) { fail Refusal.no_such_member }
  if not fits(passage, @numbering) { fail Refusal.no_passage }
  if due < today { fail Refusal.day_gone_by }
  origin = Origin { day: today, quarters: passage.size }
  @pledges[@next_id] = Pledge { member, passage, due, ratio, origin }
  @next_id += 1
  @next_id - 1
}

// Gives another member a pledge for the same passage. The first pledge stays, so that both can be
// finished, and only that one keeps its ratio.
pub fn Record.hand_on(edit self, id: Id, to: Id, due: Date, today: Date) -> Id {
  claim if fails { identical(self, old self) }
  claim succeeds
    == ((old @pledges).get(id) is some(pledge)
      and not pledge.is_handed_on
      and pledge.member != to
      and @members.has(to)
      and due >= today)
  claim if succeeds and (old @pledges).get(id) is some(pledge) {
    @pledges.get(id) == Pledge { ..pledge, is_handed_on: true }
      and @pledges.get(result) == Pledge {
        member: to,
        passage: pledge.passage,
        due,
        origin: Origin { day: today, quarters: pledge.passage.size },
      }
      and not (old @pledges).has(result)
  }

  claim if succeeds {
    every other: Id {
      other == id or other == result or @pledges.get(other) == (old @pledges).get(other)
    }
  }

  first = copy (@pledges.get(id) else fail Refusal.no_such_entry)
  if first.is_handed_on { fail Refusal.already_handed_on }
  if first.member == to { fail Refusal.same_member }
  second = @pledge(to, first.passage, due, today)
  @pledges[id].is_handed_on = true
  second
}

// All that the lodge is waiting for from one member.
pub fn Record.awaited_from(self, member: Id) -> Passage {
  theirs = @pledges.values().filter(pledge => pledge.member == member and not pledge.is_handed_on)
  passage_where(quarter => theirs.any(pledge => pledge.passage.has(quarter)))
}

// Lets a member off a pledge.
pub fn Record.release(edit self, id: Id) {
  claim identical(self, Record { ..old self, pledges: @pledges })
  claim succeeds == (old @pledges).has(id)
  claim not @pledges.has(id)
  claim every other: Id {
    other == id or @pledges.get(other) == (old @pledges).get(other)
  }

  _ = @pledges.swap_remove(id) else fail Refusal.no_such_entry
}

// Logs the whole of one pledge as recited on a day.
pub fn Record.finish(edit self, id: Id, day: Date) {
  claim succeeds == (old @pledges).has(id)
  claim if fails { identical(self, old self) }
  claim not @pledges.has(id)
  claim every other: Id {
    other == id or @pledges.get(other) == (old @pledges).get(other)
  }

  claim if (old @pledges).get(id) is some(pledge) {
    @has_gained(old self, pledge.member, pledge.passage, day)
  }

  claim if (old @pledges).get(id) is some(pledge) {
    every quarter: Quarter {
      @times_recited(quarter) == old @times_recited(quarter) + Int(pledge.passage.has(quarter))
    }
  }

  pledge = @pledges.swap_remove(id) else fail Refusal.no_such_entry
  @recitations[@next_id] = Recitation {
    member: pledge.member,
    passage: pledge.passage,
    day,
    kept: [pledge],
  }

  @next_id += 1
}

// Whether a member already has some of a passage logged for a day, as if it were being entered
// twice.
pub fn Record.has_logged(self, member: Id, passage: Passage, day: Date) -> Bool {
  @recitations.any(
    (_, it) => it.member == member and it.day == day and not shared(it.passage, passage).is_empty()
  )
}

// Logs a finished passage, and takes it off whatever that member had pledged. One that's dated
// after today is refused, since that's only a pledge.
pub fn Record.recite(edit self, member: Id, passage: Passage, day: Date, today: Date) -> Id {
  claim succeeds == (@members.has(member) and fits(passage, @numbering) and day <= today)
  claim if fails { identical(self, old self) }
  claim if succeeds {
    result == old @next_id and @has_gained(old self, member, passage, day)
  }

  claim if succeeds {
    every quarter: Quarter {
      @times_recited(quarter) == old @times_recited(quarter) + Int(passage.has(quarter))
    }
  }

  claim every id, pledge in old @pledges { pledge.member == member or @pledges.get(id) == pledge }

  // Each of its quarters comes off one of their pledges, if they have one, and no other does.
  claim if succeeds {
    every who: Id {
      every quarter: Quarter {
        @times_pledged(who, quarter)
          == max(0, old @times_pledged(who, quarter) - Int(who == member and passage.has(quarter)))
      }
    }
  }

  // The entry keeps just what came off.
  claim if succeeds {
    every quarter: Quarter {
      @recitations[result].kept.count(pledge => pledge.passage.has(quarter))
        == old @times_pledged(member, quarter) - @times_pledged(member, quarter)
    }
  }

  if not @members.has(member) { fail Refusal.no_such_member }
  if not fits(passage, @numbering) { fail Refusal.no_passage }
  if day > today { fail Refusal.day_to_come }
  kept = @settle(member, passage)
  @recitations[@next_id] = Recitation { member, passage, day, kept }
  @next_id += 1
  @next_id - 1
}
