// Finds the waiting messages that have been corrected since some point.
//
// Each index has a twin, which threads just the corrected messages, in the order of their latest
// corrections. So a search only meets the ones with its own key, and each just once.

part of queues

// A correction's place in the order of corrections, over all channels. The first is 1.
pub type Revision = Int

// The revision of a row whose message hasn't been corrected while it has waited.
pub const unrevised: Revision = 0

pub inline fn Queue.revision(self, row: Row) -> Revision {
  claim unrevised <= result <= @latest_revision

  @revisions.get(row) else unrevised
}

// Returns the messages with this key and an age up to `last` that have been corrected since a
// revision, oldest first.
//
// It walks through the messages that are old enough and those that were corrected, side by side,
// and stops with the shorter of the two.
pub fn Queue.revised_since(self, seen: Revision, index: Size, key: Key, last: Age) -> List<Row> {
  claim every row: Row {
    seen < unrevised or result.has(row) == @is_revised(row, seen, index, key, last)
  }

  claim @is_in_order(result)

  twin = @twins[index]
  prove every row: Row {
    twin.lists(key, row) == (@lists(index, key, row) and @revision(row) != unrevised)
  }

  var by_age = List<Row>(), next_by_age = @bucket(index, key)?.oldest
  var by_revision = List<Row>(), next_by_revision = twin.buckets.get(key)?.newest
  while next_by_age is some(row) and @ages[row] <= last {
    invariant if next_by_age is some(ahead) { @lists(index, key, ahead) }
    invariant if next_by_revision is some(ahead) { twin.lists(key, ahead) }
    invariant @is_in_order(by_age) and every other: Row {
      by_age.has(other)
        == (@is_revised(other, seen, index, key, last) and @age(other) < @age_or_end(next_by_age))
    }

    invariant every other: Row {
      seen < unrevised
        or by_revision.has(other)
          == (@is_revised(other, seen, index, key, last)
            and if next_by_revision is some(ahead) { @revision(other) > @revision(ahead) })
    }

    if next_by_revision is some(revised) and @revisions[revised] > seen {
      if @ages[revised] <= last { by_revision.push(revised) }
      next_by_revision = twin.older(revised)
    } else {
      by_revision.sort_by(each => @ages[each])
      return by_revision
    }

    if @revision(row) > seen { by_age.push(row) }
    next_by_age = @newer(index, row)
  }

  by_age
}

fn Queue.add_revision(edit self, row: Row, revision: Revision) {
  proved require @age(row) != vacant and @revision(row) == unrevised and revision > @latest_revision
  claim @revision(row) == revision and @latest_revision == revision
  claim @is_only_revised(row, old self)

  // Most machines correct little or nothing, so these only grow as far as they're needed.
  while @revisions.size <= row {
    invariant @is_only_revised(row, old self)
      and @revision(row) == unrevised
      and @latest_revision == old @latest_revision

    @revisions.push(unrevised)
    for edit twin in @twins { twin.add_row() }
  }

  fields = fields_at(@values, @width, row)
  for edit twin in @twins { twin.link(row, proof_only(revision), fields) }
  @revisions[row] = revision
  @latest_revision = revision
}

fn Queue.drop_revision(edit self, row: Row) {
  proved require @revision(row) != unrevised
  claim @revision(row) == unrevised and @latest_revision == old @latest_revision
  claim @is_only_revised(row, old self)

  fields = fields_at(@values, @width, row)
  for edit twin in @twins { twin.unlink(row, fields) }
  @revisions[row] = unrevised
}
