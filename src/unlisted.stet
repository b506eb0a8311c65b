// Looks for a week whose entries are in the season's folder, but which contests.csv doesn't list.
import io
import ./inputs/contests_csv { Listing }
import ./inputs/file { BadInput }
import ./names { name_key }

// The week before an unlisted one would be taken for the last, and its winners paid again.
pub fn refuse_unlisted(folder: Path, listed: [Listing]) {
  claim if succeeds {
    any io.list_names(path) returned found {
      path == folder and every name in found { is_accounted_for(folder, name, listed) }
    }
  }

  keys = Set.of(listed.map(row => name_key(row.terms.name)))
  names = io.list_names(folder)
  for at, name in names {
    invariant every earlier in names[..at] { is_accounted_for(folder, earlier, listed) }

    if not keys.has(name_key(name)) and has_entries(folder, name) {
      fail BadInput {
        message: "contests.csv doesn't list any contest for the entries in {folder}/{name}, "
          + "so add its row or move that folder out of the season's",
      }
    }
  }
}

spec fn is_accounted_for(folder: Path, name: Str, listed: [Listing]) -> Bool {
  listed.any(row => name_key(row.terms.name) == name_key(name))
    or has_entries(folder, name) returned false
}

fn has_entries(folder: Path, name: Str) -> Bool {
  io.exists("{folder}/{name}/entries.csv") catch e {
    fail BadInput {
      message: "can't tell whether {name} has entries, "
        + "so make it readable or move it out of the season's folder: {e.unquoted()}",
    }
  }
}
