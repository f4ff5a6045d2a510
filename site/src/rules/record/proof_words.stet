// The words in which the claims about a record are written. The page never runs any of this.
part of record

// Whether no id is there twice.
pub spec fn are_distinct(ids: [Id]) -> Bool {
  every i in 0..ids.size {
    every j in 0..i { ids[i] != ids[j] }
  }
}

pub spec fn Record.may_log(self, member: Id, passage: Passage) -> Bool {
  @members.has(member) and fits(passage, @numbering)
}

// How many times a quarter has been recited. The rules about readings are stated in terms of this.
pub spec fn Record.times_recited(self, quarter: Quarter) -> Int {
  @recitations.values().count(recitation => recitation.passage.has(quarter))
}

pub spec fn Record.times_recited_by(self, member: Id, quarter: Quarter) -> Int {
  @recitations.values().count(it => it.member == member and it.passage.has(quarter))
}

pub spec fn Record.recited_by(self, member: Id) -> [Recitation] {
  @recitations.values().filter(it => it.member == member)
}

pub spec fn Record.times_awaited(self, quarter: Quarter) -> Int {
  @pledges.values().count(pledge => not pledge.is_handed_on and pledge.passage.has(quarter))
}

// How many of a member's pledges have a quarter, whether or not they've been handed on.
pub spec fn Record.times_pledged(self, member: Id, quarter: Quarter) -> Int {
  @pledges.values().count(pledge => pledge.member == member and pledge.passage.has(quarter))
}

spec fn Record.has_pledged(self, member: Id, quarter: Quarter) -> Bool {
  any _, pledge in @pledges { pledge.member == member and pledge.passage.has(quarter) }
}

// Whether the log has gained one entry since `before`, which is this one.
spec fn Record.has_gained(self, before: Record, member: Id, passage: Passage, day: Date) -> Bool {
  @recitations.size == before.recitations.size + 1
    and not before.recitations.has(before.next_id)
    and @recitations.get(before.next_id) is some(entry)
    and entry.member == member
    and entry.passage == passage
    and entry.day == day
}

// One quarter of a pledge, with all of that pledge's terms. The rules count these, since a pledge
// that's recited in parts is split up.
pub data Promise {
  member: Id,
  quarter: Quarter,
  due: Date,
  is_handed_on: Bool,
  ratio: Ratio?,
  origin: Origin?,
}

pub spec fn Pledge.makes(self, promise: Promise) -> Bool {
  @member == promise.member
    and @due == promise.due
    and @is_handed_on == promise.is_handed_on
    and @ratio == promise.ratio
    and @origin == promise.origin
    and @passage.has(promise.quarter)
}

pub spec fn Record.times_promised(self, promise: Promise) -> Int {
  @pledges.values().count(pledge => pledge.makes(promise))
}

pub spec fn Recitation.times_settled(self, promise: Promise) -> Int {
  @kept.count(pledge => pledge.makes(promise))
}

pub spec fn Record.times_settled(self, promise: Promise) -> Int {
  @recitations.values().sum(it => it.times_settled(promise))
}

// How soon each of the pledges that have a quarter is due.
spec fn due_ranks(pledges: [Pledge], quarter: Quarter) -> [Int] {
  claim result.size == pledges.count(it => it.passage.has(quarter))

  pledges.filter(it => it.passage.has(quarter)).map(it => it.due_rank())
}

spec fn are_sooner(offered: [Int], own: [Int]) -> Bool {
  offered.size > 0 and every one in offered {
    every other in own { one < other }
  }
}

spec fn are_for(pledges: [Pledge], member: Id, numbering: Numbering) -> Bool {
  every it in pledges { it.member == member and fits(it.passage, numbering) }
}

// Whether it has a quarter, and has settled no pledge with it.
pub spec fn Recitation.has_spare(self, quarter: Quarter) -> Bool {
  @passage.has(quarter) and due_ranks(@kept, quarter).size == 0
}

// Whether no entry from `first` on has settled a quarter twice. Only one that's edited by hand has.
pub spec fn Record.settles_singly(self, first: Id, quarter: Quarter) -> Bool {
  every id, entry in @recitations { id < first or due_ranks(entry.kept, quarter).size <= 1 }
}
