// A person's history has no limit, and one long one mustn't stop a list that everyone reads. So
// only the ids and dates of all their values are read, and then the few values that could survive.
import sql { Row }
import ./cards { Card, PersonsValue }
import ./values { Field, Trust }

// One person's values of one field and trust, in any order. `times` says when each was collected.
pub data Rivals is Row {
  survivor_id: Int,
  field: Field,
  trust: Trust,
  ids: List<Int>,
  times: List<Moment>,
} where ids.size >= 1 and ids.size == times.size

// Returns a place in the lists.
fn Rivals.newest(self) -> Size {
  claim result < @ids.size
  claim every at in 0..@ids.size { @age_order(at) <= @age_order(result) }

  var best = 0
  for at in 1..@ids.size {
    if @age_order(at) > @age_order(best) { best = at }
  }

  best
}

fn Rivals.age_order(self, at: Size) -> (Moment, Int) { (@times[at], @ids[at]) }

// Returns the ids of the values to read in full.
pub fn contenders(groups: [Rivals]) -> List<Int> { groups.map(group => group.ids[group.newest()]) }

// ## What's assumed of SQL
// `stored` stands for all the values that these people have in the database.

spec fn Rivals.has_at(self, at: Int, row: PersonsValue) -> Bool {
  0 <= at < @ids.size
    and row.value.id == @ids[at]
    and row.value.collected_at == @times[at]
    and row.survivor_id == @survivor_id
    and row.value.field == @field
    and row.value.trust == @trust
}

// The groups have every stored value, and no other.
pub spec fn are_all_of(groups: [Rivals], stored: [PersonsValue]) -> Bool {
  (every row in stored {
    any group in groups {
      any at in 0..group.ids.size { group.has_at(at, row) }
    }
  })
    and (every group in groups {
      every at in 0..group.ids.size {
        any row in stored { group.has_at(at, row) }
      }
    })
}

// The rows are stored ones, and include each that has one of these ids.
pub spec fn are_read_from(rows: [PersonsValue], ids: [Int], stored: [PersonsValue]) -> Bool {
  (every row in rows { stored.has(row) })
    and (every row in stored {
      if ids.has(row.value.id) { rows.has(row) }
    })
}

// However many values there are, the best of the contenders is the best of them all.
pub proof fn no_winner_is_left_out(
  stored: [PersonsValue],
  groups: [Rivals],
  rows: [PersonsValue],
  card: Card,
) {
  require are_all_of(groups, stored), are_read_from(rows, contenders(groups), stored)
  require card.shows_best_of(rows)
  claim card.shows_best_of(stored)

  // Each stored value has a rival among those that were read which is at least as new.
  prove every row in stored {
    any kept in rows {
      kept.survivor_id == row.survivor_id
        and kept.value.field == row.value.field
        and kept.value.trust == row.value.trust
        and (row.value.collected_at, row.value.id) <= (kept.value.collected_at, kept.value.id)
    }
  }
}
