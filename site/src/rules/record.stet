// The lodge's record: its members, and what they've recited. Nothing here belongs to a particular
// reading. Readings are worked out from the record, in readings.stet.
import json { Json }
import time { Date }
import unicode
import ./passage { Numbering, Passage, Quarter }

pub type Id = Int

// Quarters a week, up to a whole reading by hizb.
pub type Pace = Int where 1 <= it <= 240

// With no `pace`, it's learned from the log. A member who's resting is proposed nothing.
pub data Member { name: Text, pace: Pace? = none, is_resting: Bool = false }
pub data Recitation { member: Id, passage: Passage, day: Date }

pub type Refusal =
  | no_name
  | name_taken
  | no_such_member
  | member_has_entries
  | no_passage
  | day_to_come
  | no_such_entry

pub type Record {
  pub readonly numbering: Numbering,
  pub readonly members: Map<Id, Member> = Map(),
  pub readonly recitations: Map<Id, Recitation> = Map(),
  pub readonly next_id: Id = 1,
}
  claim every id, _ in @members { id < @next_id }
  claim every id, recitation in @recitations {
    id < @next_id and @members.has(recitation.member) and fits(recitation.passage, @numbering)
  }

pub Record is Json

pub fn Record.new(numbering: Numbering) -> Record { Record { numbering } }

fn fits(passage: Passage, numbering: Numbering) -> Bool {
  not passage.is_empty() and passage.all(quarter => quarter < numbering.quarters())
}

// How many times a quarter has been recited. The rules about readings are stated in terms of this.
pub spec fn Record.times_recited(self, quarter: Quarter) -> Int {
  @recitations.values().count(recitation => recitation.passage.has(quarter))
}

pub fn Record.name_of(self, member: Id) -> Text {
  (@members.get(member) else panic("a member who has entries is never removed")).name
}

pub fn Record.member_named(self, name: Str) -> Id? {
  wanted = unicode.name_key(name)
  for id, member in @members {
    if unicode.name_key(member.name) == wanted { return id }
  }

  none
}

// Returns the member with their name trimmed, unless it's blank or someone else has it.
fn Record.checked(self, id: Id, member: Member) -> Member {
  name = unicode.trim(member.name)
  if name.is_empty() { fail Refusal.no_name }
  if (@member_named(name) else id) != id { fail Refusal.name_taken }
  Member { ..member, name }
}

pub fn Record.add_member(edit self, member: Member) -> Id {
  claim identical(@recitations, old @recitations)

  id = copy @next_id
  @members[id] = @checked(id, member)
  @next_id += 1
  id
}

pub fn Record.change_member(edit self, id: Id, member: Member) {
  claim identical(self, Record { ..old self, members: @members })

  if not @members.has(id) { fail Refusal.no_such_member }
  @members[id] = @checked(id, member)
}

pub fn Record.has_entries(self, member: Id) -> Bool {
  @recitations.any((_, recitation) => recitation.member == member)
}

pub fn Record.remove_member(edit self, id: Id) {
  claim identical(self, Record { ..old self, members: @members })

  if @has_entries(id) { fail Refusal.member_has_entries }
  _ = @members.swap_remove(id) else fail Refusal.no_such_member
}

// Logs a finished passage. One that's dated after today is refused, since that's only a pledge.
pub fn Record.recite(edit self, member: Id, passage: Passage, day: Date, today: Date) -> Id {
  claim succeeds == (@members.has(member) and fits(passage, @numbering) and day <= today)
  claim if fails { identical(self, old self) }
  claim if succeeds {
    every quarter: Quarter {
      @times_recited(quarter) == old @times_recited(quarter) + Int(passage.has(quarter))
    }
  }

  if not @members.has(member) { fail Refusal.no_such_member }
  if not fits(passage, @numbering) { fail Refusal.no_passage }
  if day > today { fail Refusal.day_to_come }
  @recitations[@next_id] = Recitation { member, passage, day }
  @next_id += 1
  @next_id - 1
}

// Takes out a recitation that was logged by mistake.
pub fn Record.strike(edit self, id: Id) {
  claim succeeds == (old @recitations).has(id)
  claim not @recitations.has(id)
  claim every other, recitation in old @recitations {
    other == id or @recitations.get(other) == recitation
  }

  _ = @recitations.swap_remove(id) else fail Refusal.no_such_entry
}
