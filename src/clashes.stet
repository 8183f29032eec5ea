// Names can match and still be two people's, as Mr Lee's and Mrs Lee's are. A merge can't be
// undone, so a group of sure duplicates with such names is left to a manager.
import ./match_keys { Style }
import ./merges { Merge }

// One of a survivor's names, whether or not their page shows it.
pub data Name { survivor_id: Int, match_key: Text, style: Style }

// Returns the merges in which no two people have names that clash.
pub fn keep_clear(merges: [Merge], names: [Name]) -> List<Merge> {
  // No merge that's kept joins two people whose names clash, however they're linked.
  claim every merge in result { merges.has(merge) and not joins_a_clash(merge, names) }

  // And no other is left out.
  claim every merge in merges { result.has(merge) or joins_a_clash(merge, names) }

  by_owner = names.group_by(name => name.survivor_id)
  prove every id, owned in by_owner {
    every name in owned { names.has(name) and name.survivor_id == id }
  }

  merges.filter(merge => {
    own = names_in(merge, by_owner)
    prove every name in names {
      if merge.has(name.survivor_id) { own.has(name) }
    }

    not has_clash(own)
  })
}

fn names_in(merge: Merge, by_owner: Map<Int, List<Name>>) -> List<Name> {
  claim every name in result {
    any id, owned in by_owner { merge.has(id) and owned.has(name) }
  }

  claim every id, owned in by_owner {
    every name in owned {
      if merge.has(id) { result.has(name) }
    }
  }

  merge.ids().flat_map(id => by_owner.get(id) else [])
}

fn has_clash(names: [Name]) -> Bool {
  claim result == any one in names {
    any other in names { clash(one, other) }
  }

  by_key = names.group_by(name => copy name.match_key)
  prove every key, alike in by_key {
    every name in alike { names.has(name) and name.match_key == key }
  }

  by_key.any((_, alike) => has_clash_among_alike(alike))
}

spec fn joins_a_clash(merge: Merge, names: [Name]) -> Bool {
  any one in names {
    any other in names {
      merge.has(one.survivor_id) and merge.has(other.survivor_id) and clash(one, other)
    }
  }
}

spec fn clash(one: Name, other: Name) -> Bool {
  (a, b) = (one.style, other.style)
  one.survivor_id != other.survivor_id
    and one.match_key == other.match_key
    and ((a.is_mr and b.is_ms)
      or (a.initials.size > 0 and b.initials.size > 0 and a.initials != b.initials))
}

// There may be many thousands of names, so this doesn't compare each pair. It's enough that the
// names disagree somewhere and have several owners, because then some two differ in both ways:
// - If every Mr had the same owner as every Ms, all of the titled names would have one owner.
// - Take two initialed names with different owners. If their initials are the same, a third name
//   has other initials, and it can't have the same owner as both of them.
fn has_clash_among_alike(alike: [Name]) -> Bool {
  claim if every one in alike { one.match_key == alike[0].match_key } {
    result == any one in alike {
      any other in alike { clash(one, other) }
    }
  }

  titled = alike.filter(name => name.style.is_mr or name.style.is_ms)
  initialed = alike.filter(name => not name.style.initials.is_empty())
  (has_several_owners(titled)
      and titled.any(name => name.style.is_mr)
      and titled.any(name => name.style.is_ms))
    or (has_several_owners(initialed)
      and initialed.any(name => name.style.initials != initialed[0].style.initials))
}

fn has_several_owners(names: [Name]) -> Bool {
  names.any(name => name.survivor_id != names[0].survivor_id)
}
