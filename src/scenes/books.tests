// Books in the states that tests on several subjects begin from.
import json { Json }
import server/scenarios { read_file, write_file }
import ../carry { Carry, Value }
import ../join { Join }

// A join as the first version saved it.
data FirstJoin { left_revision: Int, right_revision: Int, carried: Carry }
FirstJoin is Json

// Rewrites the joins as the first version's. If `spoil` is set, all that they carry is wrong.
pub fn age_joins(page_count: Int, spoil: Bool) {
  for left in 1..page_count {
    var saved = json.decode_saved<Join>(read_file("b/joins/{left}.json") else continue)
    if spoil {
      saved.carried.above = [Value.known("stale"); 4]
      if edit saved.carried.unfinished is some(entry) { entry.values = [Value.known("stale"); 4] }
    }

    Join { left_revision, right_revision, carried, .. } = take saved
    write_file("b/joins/{left}.json", json.encode(FirstJoin {
      left_revision,
      right_revision,
      carried,
    }))
  }
}
