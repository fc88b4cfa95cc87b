// A condition as the model knows it. Nothing in this folder shares code with the server, so that a
// slip there can't also be in what checks it.
import json
import time
import server/scenarios { checkpoint }
import ../helpers { wording_json }

// With so few, steps often meet at the same wording.
pub type Words = a | b | c

pub table Limit | most_ms: Int? {
  unlimited     | none
  loose         | 20
  tight         | 15
}

pub data Stated { words: Words, limit: Limit = :unlimited }

pub fn Stated.json(self) -> Text { wording_json(@words.name, @limit.most_ms) }

// From the weakest to the strongest.
pub type Mark = not_run | stale | passing | stale_failure | failing

// Until `at`, the condition said `former`.
pub data Rewording { at: Moment, former: Stated }

// How a condition got its id: by being added, or by a split or a merge that retired its sources.
pub type Origin = added(at: Moment, first: Stated) | inherited(sources: List<Int>)

// A condition that was once added, and all of its rewordings since, under any id.
pub data Line { added_at: Moment, rewordings: List<Rewording> = [] }

// The result that counts for a test.
pub data Held { id: Int, ran_at: Moment }

// A condition.
pub data Item {
  id: Int,
  number: Int,
  stated: Stated,
  marks: Map<Text, Mark> = Map(),    // for each test that's linked
  results: Map<Text, Held> = Map(),  // for each that has run
  reviews: Map<Int, Bool> = Map(),   // whether each is current

  // What has happened under this id.
  origin: Origin,
  rewordings: List<Rewording> = [],

  // What has happened under any id.
  lines: List<Line>,  // one for each twin that it's made of
  numbers: Set<Int>,  // every requirement that it has been in
  former_ids: List<Int> = [],
}

pub fn Item.new(id: Int, number: Int, stated: Stated) -> Item {
  Item {
    id,
    number,
    stated,
    origin: :added(now(), stated),
    lines: [Line { added_at: now() }],
    numbers: Set.of([number]),
  }
}

// The copy that a split or a merge makes of it.
pub fn Item.heir(self, id: Int, number: Int) -> Item {
  Item {
    ..self,
    id,
    number,
    origin: :inherited([@id]),
    rewordings: [],
    numbers: @numbers.union(Set.of([number])),
    former_ids: @former_ids + [@id],
  }
}

pub fn Item.sources(self) -> List<Int> {
  match @origin {
    :added(_, _) => []
    :inherited(sources) => sources
  }
}

pub fn now() -> Moment { Moment.from_ms(checkpoint().at) }

pub fn Item.passes(self) -> Bool {
  @marks.any((_, mark) => mark is :passing)
    and not @marks.any((_, mark) => mark is :failing | :stale_failure)
}

pub fn Item.status(self) -> Text {
  @marks.values().max_by(mark => Int(mark))?.name else "unlinked"
}

pub fn Item.reword(edit self, stated: Stated) {
  if stated == @stated { return }
  rewording = Rewording { at: now(), former: @stated }
  @rewordings.push(rewording)
  for edit line in @lines { line.rewordings.push(rewording) }
  @stated = stated
  for _, edit is_current in @reviews { is_current = false }
  for _, edit mark in @marks {
    if mark is :passing { mark = :stale }
    if mark is :failing { mark = :stale_failure }
  }
}

pub fn Item.absorb(edit self, twin: Item) {
  @origin = :inherited(@sources() + twin.sources())
  @lines.extend(twin.lines)
  @numbers.add_all(twin.numbers)
  @former_ids.extend(twin.former_ids)
  for id, is_current in twin.reviews { @reviews[id] = is_current or @reviews.get(id) == true }
  for name, mark in twin.marks {
    if @rank(name) > twin.rank(name) { continue }
    @marks[name] = mark
    if twin.results.get(name) is some(held) { @results[name] = held }
  }
}

// Whether it, or any twin that was folded into it, said this at that time and has been reworded
// since.
pub fn Item.said(self, stated: Stated, at: Moment) -> Bool {
  @lines.any(line => line.rewordings.first_where(it => it.at > at)?.former == stated)
}

// Whether it, or a twin that was folded into it, hasn't been reworded since that time.
pub fn Item.is_steady_since(self, at: Moment) -> Bool {
  @lines.any(line => line.rewordings.all(it => it.at <= at))
}

// The same, for one that had also been added by then.
pub fn Item.has_stood_since(self, at: Moment) -> Bool {
  @lines.any(line => line.added_at <= at and line.rewordings.all(it => it.at <= at))
}

// Of two twins' results for a test, a merge keeps the one that's greater by this.
fn Item.rank(self, name: Text) -> (Int, Moment, Int) {
  held = @results.get(name) else Held { id: 0, ran_at: Moment.epoch() }
  (Int(@marks.get(name) else :not_run), held.ran_at, held.id)
}

// The id of the result that stays in place of a new one, if any does.
fn Item.keeps_out(self, name: Text, ran_at: Moment, has_failed: Bool) -> Int? {
  held = try @results.get(name)
  stays = match try @marks.get(name) {
    :stale if has_failed => false
    :failing | :stale_failure if not has_failed => held.ran_at >= ran_at
    else => held.ran_at > ran_at
  }

  if stays { held.id } else { none }
}

pub data Recorded { mark: Mark, is_held: Bool }

// Takes a result that the server saved.
pub fn Item.record(
  edit self,
  name: Text,
  added: json.Node,
  has_failed: Bool,
  is_stale: Bool,
) -> Recorded {
  ran_at = time.parse(added.at("ran_at").text()) else panic("it's a time")
  mark: Mark = match (is_stale, has_failed) {
    (false, true) => :failing
    (false, false) => :passing
    (true, true) => :stale_failure
    (true, false) => :stale
  }

  overtaken_by = if mark is :stale and @marks.get(name) != some(:stale) {
    @results.get(name)?.id
  } else {
    @keeps_out(name, ran_at, has_failed)
  }

  expect added.at("overtaken_by").opt_int() == overtaken_by
  if overtaken_by is none {
    @marks[name] = mark
    @results[name] = Held { id: added.at("id").int(), ran_at }
  }

  Recorded { mark, is_held: overtaken_by is none }
}

pub fn ids_of(items: [Item]) -> List<Int> { items.map(item => item.id).sorted() }
