// How much may be registered. These bound the work of checking every link against a change.
import error
import sql
import server/db { Tx }
import server/row
import ./names { Name, are_distinct }

pub const max_screens = 1_000
pub const max_lookups = 1_000
pub const max_links = 5_000

// How many parameters a request for a trail may pass on, counting those that are ignored.
pub const max_carried = 100

pub type Parents = List<Name>
  where 1 <= it.size <= 10 and are_distinct(it), "must be 1 to 10 different names"

pub type Requires = List<Name>
  where it.size <= 10 and are_distinct(it), "must be up to 10 different names"

pub type Needs = List<Name>
  where 1 <= it.size <= 5 and are_distinct(it), "must be 1 to 5 different names"

pub type Parameters = List<Name>
  where it.size <= 20 and are_distinct(it), "must be up to 20 different names"

// Fails unless there's room for the row with this name. It counts the others, so it makes no
// difference whether that one has been inserted yet.
pub fn check_room_for<T: sql.Named>(edit tx: Tx, name: Str, rows: sql.Rows<T>, most: Int) {
  if row.required(tx.one<Int>("select count(*) from {rows} where name <> {name}")) >= most {
    fail error.conflict("no more than {most} of these are allowed", code: "full")
  }
}
