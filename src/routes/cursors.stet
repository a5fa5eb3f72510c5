// A page's `next` is a position in its list, and then a checksum of the position and the list. So a
// `from` that's damaged, or is meant for another list, is refused. The checksum has no secret,
// since whoever could forge one may read the whole list anyway.
import codec
import error
import json
import sha256
import ../access { Table }
import ../bookmarks { Bookmark }
import ../layout { Dependency, Split }

// One of a table's lists that come in pages. If its `name` changes, callers' cursors stop working.
pub type Listing { name: Text }

fn listing(table: Table, kind: Str, columns: [List<Size>] = []) -> Listing {
  // The same columns make the same list, whatever order they're named in.
  Listing { name: json.encode((table.id, kind, columns.map(each => each.sorted()))) }
}

pub fn of_rows(table: Table) -> Listing { listing(table, "rows") }

pub fn of_base(table: Table) -> Listing { listing(table, "base") }

pub fn of_records(table: Table, split: Split) -> Listing {
  listing(table, "records of {split.name}", [split.dependency.key])
}

pub fn of_disagreements(table: Table, dependency: Dependency) -> Listing {
  listing(table, "disagreements", [dependency.key, dependency.facts])
}

pub fn of_entries(table: Table, dependency: Dependency, only_left: Bool) -> Listing {
  listing(table, if only_left { "left" } else { "entries" }, [dependency.key, dependency.facts])
}

fn Listing.cursor(self, position: Str) -> Text {
  "{position}.{codec.hex(sha256.sha256(@name + position)[..8])}"
}

// `position` is where the next page starts, if there is one.
pub fn Listing.next(self, position: Str?) -> Text? { position.map(at => @cursor(at)) }

// Returns the position that `next` was given, or "" for the first page.
pub fn Listing.position(self, from: Str) -> Str {
  if from.is_empty() { return from }
  (position, _) = from.cut_last('.')
  checked: Str? = if @cursor(position) == from { position } else { none }
  error.check_field("from", checked, not_ours)
}

const not_ours: Literal = "isn't a `next` of this list"

// These two do the same for a list whose positions are bookmarks.
pub fn Listing.next_at(self, bookmark: Bookmark?) -> Text? {
  bookmark.map(at => @cursor(codec.base64_url(json.encode(at))))
}

pub fn Listing.bookmark(self, from: Str) -> Bookmark? {
  if from.is_empty() { return none }
  error.check_field("from", decoded(@position(from)), not_ours)
}

fn decoded(position: Str) -> Bookmark? {
  bytes = try codec.from_base64(position)
  json.try_decode<Bookmark>(try bytes.utf8())
}
