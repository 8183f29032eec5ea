// A mark says that two contacts are different people. It stays on the two contacts that it was made
// for, and so it keeps apart whoever they've been merged into since.
import sql { Row }

// The survivors are as of now.
pub data Mark is Row { first_id: Int, second_id: Int, first_survivor: Int, second_survivor: Int }

// Returns a mark that forbids merging these survivors into one, if there is one.
pub fn obstacle(group: Set<Int>, marks: [Mark]) -> Mark? {
  // A merge is only refused for a real mark, both of whose people are in the group.
  claim if result is some(mark) {
    marks.has(mark) and group.has(mark.first_survivor) and group.has(mark.second_survivor)
  }

  // If it's let through, everyone who was marked as different is still apart afterward.
  claim every kept: Int {
    if result is none and group.has(kept) {
      every mark in marks {
        if mark.first_survivor != mark.second_survivor {
          after_merge(mark.first_survivor, group, kept)
            != after_merge(mark.second_survivor, group, kept)
        }
      }
    }
  }

  marks.first_where(mark => group.has(mark.first_survivor) and group.has(mark.second_survivor))
}

spec fn after_merge(survivor: Int, group: Set<Int>, kept: Int) -> Int {
  if group.has(survivor) { kept } else { survivor }
}
