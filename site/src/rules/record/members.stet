// Adding, changing and listing members, and finding one by a name that's typed.
part of record

pub fn Record.name_of(self, member: Id) -> Text {
  (@members.get(member) else panic("a member who has entries is never removed")).name
}

// Members are only ever listed by name, so that no list ranks them.
pub fn Record.members_by_name(self) -> List<Id> {
  claim is_permutation(result, @members.keys())
  claim every i in 1..result.size {
    text_search.fold(@members[result[i - 1]].name) <= text_search.fold(@members[result[i]].name)
  }

  by_name(@members)
}

fn by_name(members: Map<Id, Member>) -> List<Id> {
  claim is_permutation(result, members.keys())
  claim are_distinct(result)
  claim every i in 1..result.size {
    text_search.fold(members[result[i - 1]].name) <= text_search.fold(members[result[i]].name)
  }

  members.keys().sorted_by(id => text_search.fold(members[id].name))
}

pub fn Record.member_named(self, name: Str) -> Id? {
  (wanted, exact) = (likeness(name), unicode.name_key(name))
  alike = @members.keys().filter(id => likeness(@members[id].name) == wanted)

  // An older record may have two members whose names look the same.
  alike.first_where(id => unicode.name_key(@members[id].name) == exact) else try alike.first()
}

// This is the same for names that differ only in case, spacing, the shape of an apostrophe or marks
// that don't show. Accents still count.
fn likeness(name: Str) -> Text {
  shown = unicode.split_where(name, unicode.is_default_ignorable).join("")
  unicode.name_key(unicode.words(shown).join(" ").replace("’", "'").replace("ʼ", "'"))
}

// Returns the member with their name trimmed, unless it's blank or someone else has it.
fn Record.checked(self, id: Id, member: Member) -> Member {
  name = unicode.trim(member.name)
  if likeness(name).is_empty() { fail Refusal.no_name }
  if (@member_named(name) else id) != id { fail Refusal.name_taken }
  Member { ..member, name }
}

pub fn Record.add_member(edit self, member: Member) -> Id {
  claim every other, it in old @members { @members.get(other) == it }

  id = copy @next_id
  @members[id] = @checked(id, member)
  @next_id += 1
  id
}

pub fn Record.change_member(edit self, id: Id, member: Member) {
  claim identical(self, Record { ..old self, members: @members })
  claim every other: Id {
    other == id or @members.get(other) == (old @members).get(other)
  }

  if not @members.has(id) { fail Refusal.no_such_member }
  @members[id] = @checked(id, member)
}

pub fn Record.has_entries(self, member: Id) -> Bool {
  @recitations.any((_, recitation) => recitation.member == member)
    or @pledges.any((_, pledge) => pledge.member == member)
}

pub fn Record.remove_member(edit self, id: Id) {
  claim identical(self, Record { ..old self, members: @members })
  claim every other: Id {
    other == id or @members.get(other) == (old @members).get(other)
  }

  if @has_entries(id) { fail Refusal.member_has_entries }
  _ = @members.swap_remove(id) else fail Refusal.no_such_member
}
