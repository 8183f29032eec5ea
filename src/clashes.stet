// Names can match and still be two people's, as Mr Lee's and Mrs Lee's are. A merge can't be
// undone, so a group of sure duplicates with such names is left to a manager.
import sql { Row }
import ./match_keys
import ./sure_groups { Merge }

// One of a survivor's names, whether or not their page shows it.
pub data Name is Row { survivor_id: Int, match_key: Text, text: Text }

// Returns the merges in which no two people have names that clash.
pub fn keep_clear(merges: [Merge], names: [Name]) -> List<Merge> {
  by_owner = names.map(name => Styled(name)).group_by(name => name.owner)
  merges.filter(merge => {
    own = merge.ids().flat_map(id => by_owner.get(id) else [])
    not own.group_by(name => copy name.key).any((_, alike) => has_clash(alike))
  })
}

data Styled { owner: Int, key: Text, style: match_keys.Style }

fn Styled.new(name: Name) -> Styled {
  Styled { owner: name.survivor_id, key: name.match_key, style: match_keys.style_of(name.text) }
}

// These names all match. There may be many thousands, so this doesn't compare each pair.
fn has_clash(names: [Styled]) -> Bool {
  titled = names.filter(name => name.style.is_mr or name.style.is_ms)
  initialed = names.filter(name => not name.style.initials.is_empty())
  (has_several_owners(titled)
      and titled.any(name => name.style.is_mr)
      and titled.any(name => name.style.is_ms))
    or (has_several_owners(initialed)
      and initialed.any(name => name.style.initials != initialed[0].style.initials))
}

fn has_several_owners(names: [Styled]) -> Bool { names.any(name => name.owner != names[0].owner) }
