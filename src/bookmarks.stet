// Pages of a list whose order an edit can change, such as the disagreements or a plan.
//
// An edit may move a row that's still to be shown in front of the place where the next page starts.
// So a bookmark has hashes of the rows on each side of it, and goes back as far as it has to if
// they no longer match.
import codec
import json { Json }
import sha256

// Where something sorts in its list. Unlike its position, this doesn't go down when earlier keys
// are settled, so a page can start from it. Callers' cursors hold these numbers.
type Place = distinct List<Int>

const very_start = Place([])

// Keys are in the order of their first rows.
fn Place.of_key(key_row: Int) -> Place { Place([key_row]) }

// A key's versions follow it, commonest first, and then in the order of their own first rows.
fn Place.of_version(key_row: Int, rows: [Int]) -> Place { Place([key_row, -rows.size, rows[0]]) }

fn Place.start_of_key(self) -> Place { Place(@value.first_items(1)) }

// The rows at one place in a list.
pub type Spot { place: Place, rows: List<Int> }

// `rows` are all the rows with one key.
pub fn Spot.of_key(rows: [Int]) -> Spot { Spot { place: Place.of_key(rows[0]), rows } }

// `rows` agree with each other, and `key_row` is the first row with their key.
pub fn Spot.of_version(key_row: Int, rows: [Int]) -> Spot {
  Spot { place: Place.of_version(key_row, rows), rows }
}

pub data Page<T> { items: List<T>, next: Bookmark? }

// `items` are in the order of their spots. `unlisted` has the keys that the list leaves out, so
// that a key which leaves it, as when it's settled, doesn't send the pages back to the start.
pub fn page<T>(
  take items: List<T>,
  spot_of: fn(T) -> Spot,
  take unlisted: List<Spot>,
  from: Bookmark?,
  limit: Size,
) -> Page<T> {
  count = items.size
  var spots = items.map(item => spot_of(item))
  spots.append(unlisted)

  start = from?.start(spots) else very_start
  first = spots[..count].partition_point(spot => spot.place < start)
  next = spots[first..count].get(limit).map(spot => Bookmark(spots, spot.place))
  items.truncate(first + limit)
  Page { items: items.split_off(first), next }
}

// `passed` is for the rows before `place`, and `waiting` for those from the start of its key on.
// Both leave out rows that are added after `last_row`, which weren't there from the first page.
pub type Bookmark { place: Place, last_row: Int, passed: Text, waiting: Text }
pub Bookmark is Json

fn Bookmark.new(spots: [Spot], place: Place) -> Bookmark {
  last_row = spots.flat_map(spot => spot.rows).max() else panic("a page starts at a row")
  hashed(spots, place, last_row)
}

fn hashed(spots: [Spot], place: Place, last_row: Int) -> Bookmark {
  Bookmark {
    place,
    last_row,
    passed: hash(spots, last_row, spot => spot.place < place),
    waiting: hash(spots, last_row, spot => spot.place >= place.start_of_key()),
  }
}

fn hash(spots: [Spot], last_row: Int, counts: fn(Spot) -> Bool) -> Text {
  var rows = List<Int>()
  for spot in spots {
    if counts(spot) { rows.extend(spot.rows) }
  }

  rows.retain(row => row <= last_row)
  rows.sort()
  codec.base64_url(sha256.sha256(json.encode(rows))[..12])
}

// The place to go on from, in the list as it is now. No row that was still to be shown is before
// it.
fn Bookmark.start(self, spots: [Spot]) -> Place {
  now = hashed(spots, @place, @last_row)
  if now.passed == @passed { return @place }
  if now.waiting == @waiting { @place.start_of_key() } else { very_start }
}
