// Striking out an entry. The pledges that it had settled come loose, and each later entry of its
// member's may trade for them. Those that are still loose at the end are open again.
part of record

// Takes out a recitation that was logged by mistake. Its member's later entries settle what they
// would have without it, and the pledges that are left over are open again.
pub fn Record.strike(edit self, id: Id) {
  claim succeeds == (old @recitations).has(id)
  claim if fails { identical(self, old self) }
  claim every other: Id {
    @recitations.has(other) == (other != id and (old @recitations).has(other))
  }

  claim every other, entry in @recitations {
    entry == Recitation { ..(old @recitations)[other], kept: entry.kept }
  }

  claim every other: Id {
    other >= id or @recitations.get(other) == (old @recitations).get(other)
  }

  claim every other, pledge in old @pledges { @pledges.get(other) == pledge }
  claim if succeeds {
    @pledges.values() == old @pledges.values() + (old self).reopened_by(id)
  }

  if not @recitations.has(id) { fail Refusal.no_such_entry }
  (entries, reopened) = @without_entry(id)
  @recitations = entries
  for done, pledge in reopened {
    invariant @pledges.values() == old @pledges.values() + reopened[..done]

    @pledges[@next_id] = pledge
    @next_id += 1
  }
}

// What would be pledged again if a recitation were struck.
pub fn Record.reopened_by(self, struck: Id) -> List<Pledge> {
  require @recitations.has(struck)

  @without_entry(struck).1
}

// The log without one entry, and the pledges that then have none to settle them. What it had
// settled is offered to each later entry of its member's in turn.
fn Record.without_entry(self, struck: Id) -> (Map<Id, Recitation>, List<Pledge>) {
  require @recitations.has(struck)
  spec member = @recitations[struck].member
  claim every id: Id { result.0.has(id) == (id != struck and @recitations.has(id)) }
  claim are_for(result.1, member, @numbering)
  claim every id, entry in result.0 {
    spec was = @recitations[id]
    are_for(entry.kept, was.member, @numbering)
      and identical(
        entry,
        if id > struck and was.member == member {
          Recitation { ..was, kept: entry.kept }
        } else {
          was
        },
      )
  }

  claim every promise: Promise {
    result.0.values().sum(it => it.times_settled(promise)) + result.1.count(it => it.makes(promise))
      == @times_settled(promise)
  }

  claim every id, entry in result.0 {
    every promise: Promise {
      entry.passage.has(promise.quarter)
        or entry.times_settled(promise) == @recitations[id].times_settled(promise)
    }
  }

  claim every id, entry in result.0 {
    every quarter: Quarter {
      id < struck or entry.member != member or not entry.would_take(result.1, quarter)
    }
  }

  claim if every id, _ in @recitations { id <= struck } { result.1 == @recitations[struck].kept }

  // One pledge of a quarter stays loose, unless a later entry had settled none.
  claim every quarter: Quarter {
    spec is_taken = any id, entry in @recitations {
      id > struck and entry.member == member and entry.has_spare(quarter)
    }

    if @settles_singly(struck, quarter) {
      due_ranks(result.1, quarter).size
        == if is_taken { 0 } else { due_ranks(@recitations[struck].kept, quarter).size }
    }
  }

  var entries = copy @recitations
  gone = entries.swap_remove(struck) else panic("it was there")
  later = @logged_after(struck, gone.member)
  var loose = copy gone.kept
  for done, next in later {
    invariant are_for(loose, member, @numbering)
    invariant every _, entry in entries { are_for(entry.kept, entry.member, @numbering) }
    invariant every id in later[..done] {
      entries.has(id) and every quarter: Quarter { not entries[id].would_take(loose, quarter) }
    }

    invariant every id in later[done..] { entries.get(id) == @recitations.get(id) }
    invariant done > 0 or loose == gone.kept
    invariant every quarter: Quarter {
      if @settles_singly(struck, quarter) {
        due_ranks(loose, quarter).size
          == if later[..done].any(id => @recitations[id].has_spare(quarter)) {
            0
          } else {
            due_ranks(gone.kept, quarter).size
          }
      }
    }

    entries[next].trade(edit loose)
  }

  (entries, loose)
}

// Ids are given out in the order of logging, whatever day an entry is for.
fn Record.logged_after(self, first: Id, member: Id) -> List<Id> {
  claim every id: Id {
    result.has(id) == (id > first and @recitations.get(id) is some(it) and it.member == member)
  }

  claim every i in 0..result.size {
    every j in 0..i { result[j] < result[i] }
  }

  @recitations.keys().filter(id => id > first and @recitations[id].member == member).sorted()
}

// Whether this would have settled a loose pledge of a quarter, had that been open when it was
// logged. It would if it settled none, or one that's due later.
pub fn Recitation.would_take(self, loose: [Pledge], quarter: Quarter) -> Bool {
  claim result
    == (@passage.has(quarter) and are_sooner(due_ranks(loose, quarter), due_ranks(@kept, quarter)))

  @passage.has(quarter)
    and loose.any(it => it.passage.has(quarter))
    and loose.all(
      it => not it.passage.has(quarter)
        or @kept.all(own => not own.passage.has(quarter) or it.due_rank() < own.due_rank())
    )
}

// Takes over those quarters of the loose pledges, and lets loose what it had settled for them.
fn Recitation.trade(edit self, edit loose: List<Pledge>) {
  claim identical(self, Recitation { ..old self, kept: @kept })
  claim every promise: Promise {
    spec (own, offered) = (old @times_settled(promise), (old loose).count(it => it.makes(promise)))
    (@times_settled(promise), loose.count(it => it.makes(promise)))
      == if (old self).would_take(old loose, promise.quarter) {
        (offered, own)
      } else {
        (own, offered)
      }
  }

  claim every quarter: Quarter {
    spec (own, offered) = (due_ranks(old @kept, quarter), due_ranks(old loose, quarter))
    (due_ranks(@kept, quarter), due_ranks(loose, quarter))
      == if (old self).would_take(old loose, quarter) { (offered, own) } else { (own, offered) }
  }

  // What's loose is only ever due later, so an entry that had turned it down still would.
  claim every other: Recitation {
    every quarter: Quarter {
      other.would_take(old loose, quarter) or not other.would_take(loose, quarter)
    }
  }

  claim every quarter: Quarter { not @would_take(loose, quarter) }
  claim every member: Id {
    every numbering: Numbering {
      if are_for(old @kept, member, numbering) and are_for(old loose, member, numbering) {
        are_for(@kept, member, numbering) and are_for(loose, member, numbering)
      }
    }
  }

  taken: Passage = @passage.filter(quarter => @would_take(loose, quarter))
  if taken.is_empty() { return }
  given_up = parts_of(@kept, :inside, taken)
  @kept = parts_of(@kept, :outside, taken) + parts_of(loose, :inside, taken)
  loose = parts_of(loose, :outside, taken) + given_up
}

type Side = inside | outside

fn side_of(quarters: Passage, quarter: Quarter) -> Side {
  if quarters.has(quarter) { :inside } else { :outside }
}

// The parts of some pledges that are inside a passage, or those that are outside it.
fn parts_of(pledges: [Pledge], side: Side, quarters: Passage) -> List<Pledge> {
  claim every part in result {
    part.passage.size > 0 and any whole in pledges {
      part.member == whole.member and every quarter in part.passage { whole.passage.has(quarter) }
    }
  }

  claim every quarter: Quarter {
    due_ranks(result, quarter)
      == if side_of(quarters, quarter) == side { due_ranks(pledges, quarter) } else { [] }
  }

  claim every promise: Promise {
    result.count(it => it.makes(promise))
      == if side_of(quarters, promise.quarter) == side {
        pledges.count(it => it.makes(promise))
      } else {
        0
      }
  }

  var parts = List<Pledge>()
  for done, pledge in pledges {
    invariant every quarter: Quarter {
      due_ranks(parts, quarter)
        == if side_of(quarters, quarter) == side { due_ranks(pledges[..done], quarter) } else { [] }
    }

    invariant every promise: Promise {
      parts.count(it => it.makes(promise))
        == if side_of(quarters, promise.quarter) == side {
          pledges[..done].count(it => it.makes(promise))
        } else {
          0
        }
    }

    passage: Passage = pledge.passage.filter(quarter => side_of(quarters, quarter) == side)
    if not passage.is_empty() { parts.push(Pledge { ..pledge, passage }) }
  }

  parts
}
