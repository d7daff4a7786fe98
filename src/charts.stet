// The script's lists, tuples and dicts. A chart has no cell of its own, so a formula that stands
// for one gives its number.
import ./facts { Facts, Possibilities, text_facts }
import ./fixed { Fixed }
import ./formula { Formula, not_available, number }
import ./kinds { Kind, kind_among }
import ./python { Key, Part, Refusal }
import ./terms { Term }
import ./tracked { Tracked, whole_value }
import ./whole_numbers { python_position }

pub type Chart {
  pub readonly keys: Map<Key, Size>?,  // the position of each of a dict's keys
  pub readonly items: List<Tracked>,
  pub readonly shape: Shape,  // what any one of its items may be
  numeral_key: Text?,
  run: Run?,
}
  claim if @run is some(:cells(first)) { @items.size > 0 and are_in_cells_from(first, @items) }

spec fn are_in_cells_from(first: Int, items: [Tracked]) -> Bool {
  every index, item in items {
    item.term.formula is :cell(position) and position == first + index
  }
}

// Items that are in one cell after another, or are charts with one number after another.
type Run = cells(first: Size) | charts(first: Size)

// What a value may be, if it's any one of several.
pub data Shape { kinds: Set<Kind> = Set(), may_be: Possibilities = Possibilities {} }

pub fn shape_of(values: [Tracked]) -> Shape {
  var shape = Shape {}
  for value in values {
    shape.kinds.add(value.term.kind)
    shape.may_be.include(value.facts.may_be)
  }

  shape
}

pub fn Shape.include(edit self, other: Shape) {
  @kinds.add_all(other.kinds)
  @may_be.include(other.may_be)
}

// The formula may give any value of this shape. If one is `predicted`, it gives that for every
// pond, until the manager changes a key. So its kind and its charts still allow for the others.
pub fn Shape.given_by(take self, take formula: Formula, take predicted: Tracked?) -> Tracked {
  expected_kind = predicted?.term.kind
  term = Term { formula, kind: kind_among(@kinds, expected_kind) }
  if @has_misfit(expected_kind) { @may_be.missing = true }
  item = predicted else return Tracked { term, facts: Facts { may_be: @may_be } }

  // A script isn't refused for a numeral that only a changed key would find.
  may_be = Possibilities { ..@may_be, numeral: item.facts.may_be.numeral }
  Tracked { term, fixed: item.fixed, facts: Facts { ..item.facts, may_be } }
}

fn Shape.has_misfit(self, expected: Kind?) -> Bool {
  @kinds.any(kind => not kind.can_stand_for(expected))
}

pub fn Chart.new(keys: List<Key>?, take items: List<Tracked>) -> Chart {
  (shape, run) = (shape_of(items), run_of(items))
  numeral_key = shape_of((keys else []).map(key => key_value(key))).may_be.numeral
  Chart { keys: keys.map(all => positions_of(all)), items, shape, numeral_key, run }
}

fn positions_of(keys: [Key]) -> Map<Key, Size> {
  var positions = Map<Key, Size>()
  for position, key in keys { positions[key] = position }
  positions
}

fn run_of(items: [Tracked]) -> Run? {
  claim if result is some(:cells(first)) { items.size > 0 and are_in_cells_from(first, items) }

  head = try items.first()
  run: Run = match (head.term.formula, head.facts.same) {
    (:cell(position), _) => :cells(position)
    (_, some(:chart(id))) => :charts(id)
    else => return none
  }

  for index, item in items {
    wanted: Formula = match run {
      :cells(position) => :cell(position + index)
      :charts(id) => number(F64(id + index))
    }

    if item.term.formula != wanted { return none }
  }

  run
}

pub fn chart_value(id: Size) -> Tracked {
  may_be = Possibilities { charts: Set.of([id]) }
  facts = Facts { source: :script, same: :chart(id), may_be }
  Tracked { term: Term { formula: number(F64(id)), kind: :chart }, facts }
}

// What a lookup gives where Python stops. A pond that skips it still needs a sheet, so it's assumed
// to be a fixed number that any bound, step or divisor can be.
pub fn missing_value() -> Tracked {
  facts = Facts { source: :assumed, may_be: Possibilities { missing: true } }
  Tracked { term: Term { formula: not_available(), kind: :missing }, fixed: 1, facts }
}

pub fn Chart.find(self, key: Key) -> Tracked? {
  if @keys is some(keys) { return @items[try keys.get(key)] }

  :whole(index) = key else return none
  @items[try position_in_list(index, @items.size)]
}

// Returns the position of each item that can't stand for one of the kind.
pub fn Chart.misfits(self, expected: Kind?) -> List<Size> {
  var positions = List<Size>()
  if not @shape.has_misfit(expected) { return positions }
  for position, item in @items {
    if not item.term.kind.can_stand_for(expected) { positions.push(position) }
  }

  positions
}

// Whether any key or index has the same place in both.
pub fn Chart.has_same_keys(self, other: Chart) -> Bool {
  @items.size == other.items.size and @keys == other.keys
}

fn position_in_list(index: Int, size: Size) -> Size? {
  claim result == python_position(index, size)

  if -size <= index < size { index.floor_mod(size) } else { none }
}

// Returns a short formula for the item at a place, counting from 1, if the items are in a run.
pub fn Chart.item_at(self, place: Formula) -> Formula? {
  match try @run {
    :cells(_) => :call(:index, [try @range(), place])
    :charts(first) => if first == 1 { place } else { :infix(:add, place, number(F64(first - 1))) }
  }
}

// Returns none unless the items are in one cell after another.
pub fn Chart.range(self) -> Formula? {
  // It has each item's cell, in order, and no other cell.
  claim if result is some(cells) {
    cells is :range(first, last)
      and last - first + 1 == @items.size
      and are_in_cells_from(first, @items)
  }

  if @run is some(:cells(first)) { :range(first, first + @items.size - 1) } else { none }
}

// Python goes through a dict's keys, unless it's asked for the values.
pub fn Chart.gives_keys(self, part: Part) -> Bool { @keys is not none and part != :values }

// Returns one of the part's texts that a pond would give as a number, if it has any.
pub fn Chart.numeral_in(self, part: Part) -> Text? {
  if @keys is none and part == :keys { return none }  // An index isn't looked for among the items.
  if @gives_keys(part) { @numeral_key } else { @shape.may_be.numeral }
}

pub fn Chart.check_has(self, part: Part, line: Int) {
  if @keys is none and part != :plain {
    fail Refusal { line, reason: "only a dict has keys and values" }
  }
}

pub fn Chart.members(self, part: Part, line: Int) -> List<Tracked> {
  @check_has(part, line)
  if @keys is some(keys) and @gives_keys(part) {
    keys.map((key, _) => key_value(key))
  } else {
    @items
  }
}

fn key_value(key: Key) -> Tracked {
  match key {
    :whole(whole) => whole_value(Fixed.of(whole) else panic("a key has at most 15 digits"))
    :text(text) => Tracked {
      term: Term { formula: :constant(:text(text)), kind: :text },
      facts: text_facts(text),
    }
  }
}
