// What a condition says: its text and its limit. Each distinct wording is stored once and never
// changes, so its id stands for exactly what a test ran against.
import error
import json { Json }
import sql { Row }
import unicode
import server/db { Tx }
import server/http
import server/row_ids { Id }
import server/verbs { Verbs }
import ./access { Bearer, Member, Wordings }

// For a route that takes a text for each of a requirement's conditions. Every text in a body is
// tidied before any is refused, and the slowest can take more than the usual 250 ms in all.
pub const many_texts = http.Options { max_body: 2_000_000, cpu: 2s }

pub fn add_routes(edit router: http.Router<Bearer>) {
  router.query("GET /wordings/:id", show_wording)
}

// The most bytes that a text, a title or a unit can have before it's tidied.
const max_as_sent = 20_000

// Evens out only what can't change the meaning. Case is kept, since mA isn't MA, and so are
// compatibility forms, since 10³ isn't 103.
pub fn tidy(text: Str) -> Text {
  proved require text.size <= max_as_sent  // Megabytes of combining marks would hold up a core.

  unicode.words(unicode.nfc(text)).join(" ")
}

fn fits(text: Str, least: Int, most: Int) -> Bool {
  text.size <= max_as_sent and least <= tidy(text).size <= most
}

// These sizes keep a wording within what Postgres can index.
pub type Sentence = Text where fits(it, 1, 2000), "must have 1 to 2000 bytes"
pub type Unit = Text where fits(it, 0, 40), "must have at most 40 bytes"
pub type Bound = Decimal(6)

// Free text, which is kept as it was sent.
pub type Remark = Text where 1 <= it.size <= 2000, "must have 1 to 2000 bytes"

// Both bounds are inclusive.
pub data Limit { min: Bound? = none, max: Bound? = none, unit: Unit = "" }
  where is_range(min, max), "needs a min or a max, and the min can't be above the max"

pub Limit is Json

fn is_range(low: Bound?, high: Bound?) -> Bool {
  if low is some(least) and high is some(most) { return least <= most }
  low is not none or high is not none
}

pub data NewWording { text: Sentence, limit: Limit? = none }
pub NewWording is Json

pub data Wording { id: Id<Wordings>, text: Text, limit: Limit? }
pub Wording is Json
pub Wording is row_ids.Searchable { skip limit }

data WordingRow is Row { id: Int, text: Text, low: Bound?, high: Bound?, unit: Unit }

fn WordingRow.wording(self) -> Wording {
  has_limit = @low is not none or @high is not none
  Wording {
    id: Id<Wordings>(@id),
    text: @text,
    limit: if has_limit { Limit { min: @low, max: @high, unit: @unit } } else { none },
  }
}

data Tidied is Row { text: Text, low: Bound?, high: Bound?, unit: Text }

fn NewWording.tidied(self) -> Tidied {
  Tidied {
    text: tidy(@text),
    low: @limit?.min,
    high: @limit?.max,
    unit: tidy(@limit?.unit else ""),
  }
}

// Returns, for each wording, the id that all identical ones share. It stores any that's the first.
pub fn ids_of(edit tx: Tx, new: [NewWording]) -> List<Int> {
  wanted = new.map(wording => wording.tidied())

  // Those that are stored are left out, since an insert that does nothing still uses up an id.
  var missing = List<Tidied>()
  for at, id in stored_ids(edit tx, wanted) {
    if id is none { missing.push(wanted[at]) }
  }

  _ = tx.insert_all(access.wordings(), missing, on_conflict: "do nothing")
  stored_ids(edit tx, wanted).map(id => id else panic("it was just added"))
}

fn stored_ids(edit tx: Tx, wanted: [Tidied]) -> List<Int?> {
  tx.all<Int?>("""
    select (
      select id from {access.wordings()}
      where wording.text = wanted.text and wording.unit = wanted.unit
        and wording.low is not distinct from wanted.low
        and wording.high is not distinct from wanted.high)
    from unnest(
      {wanted.map(it => it.text)}::text[], {wanted.map(it => it.unit)}::text[],
      {wanted.map(it => it.low)}::numeric[], {wanted.map(it => it.high)}::numeric[]
    ) with ordinality as wanted (text, unit, low, high, place)
    order by place
    """)
}

pub fn load(edit tx: Tx, ids: [Int]) -> Map<Int, Wording> {
  rows = tx.all<WordingRow>("select * from {access.wordings()} where id = any({ids})")
  Map.of(rows, stored => (stored.id, stored.wording()))
}

fn show_wording(_: Member, edit tx: Tx, id: Int) -> Wording {
  error.found(tx.find<WordingRow>(access.wordings(), id)).wording()
}
