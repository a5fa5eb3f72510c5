// Where the next page starts, in a list whose order an edit can change.
//
// An edit may move a row that's still to be shown in front of that place. So a bookmark has hashes
// of the rows on each side of it, and goes back as far as it has to if they no longer match.
import codec
import json { Json }
import sha256

// The rows at one place in a list. Places sort in the list's order, and begin with the first row of
// their key.
pub data Spot { place: List<Int>, rows: List<Int> }

// `passed` is for the rows before `place`, and `waiting` for those from the start of its key on.
// Both leave out rows that are added after `last_row`, which weren't there from the first page.
pub type Bookmark { place: List<Int>, last_row: Int, passed: Text, waiting: Text }
pub Bookmark is Json

pub fn Bookmark.new(spots: [Spot], place: List<Int>) -> Bookmark {
  last_row = spots.flat_map(spot => spot.rows).max() else panic("a page starts at a row")
  hashed(spots, place, last_row)
}

fn hashed(spots: [Spot], place: List<Int>, last_row: Int) -> Bookmark {
  Bookmark {
    place,
    last_row,
    passed: hash(spots, last_row, spot => spot.place < place),
    waiting: hash(spots, last_row, spot => spot.place >= key_start(place)),
  }
}

fn key_start(place: [Int]) -> List<Int> { place.first_items(1) }

fn hash(spots: [Spot], last_row: Int, counts: fn(Spot) -> Bool) -> Text {
  var rows = List<Int>()
  for spot in spots {
    if counts(spot) { rows.extend(spot.rows) }
  }

  rows.retain(row => row <= last_row)
  rows.sort()
  codec.base64_url(sha256.sha256(json.encode(rows))[..12])
}

// The place to go on from, in the list as it is now. No row that was still to be shown is before
// it.
pub fn Bookmark.start(self, spots: [Spot]) -> List<Int> {
  now = hashed(spots, @place, @last_row)
  if now.passed == @passed { return @place }
  if now.waiting == @waiting { key_start(@place) } else { [] }
}
