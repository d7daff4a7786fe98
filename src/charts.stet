// The script's lists, tuples and dicts. A chart has no cell of its own, so a formula that stands
// for one gives its number.
import ./facts { Facts }
import ./formula { number }
import ./python { Key }
import ./terms { Assigned, Term }

pub type Chart {
  pub readonly keys: Map<Key, Size>?,  // the position of each of a dict's keys
  pub readonly items: List<Assigned>,
}

pub fn Chart.new(keys: List<Key>?, take items: List<Assigned>) -> Chart {
  Chart { keys: keys.map(all => positions_of(all)), items }
}

fn positions_of(keys: [Key]) -> Map<Key, Size> {
  var positions = Map<Key, Size>()
  for position, key in keys { positions[key] = position }
  positions
}

pub fn chart_value(id: Size) -> Assigned {
  facts = Facts { source: :script, same: :chart(id), charts: Set.of([id]) }
  Assigned { term: Term { formula: number(F64(id)), kind: :chart }, facts }
}

// What a lookup gives where Python stops. Nothing after that counts, so it's taken to be a fixed
// number that any bound, step or divisor can be.
pub fn missing_value() -> Assigned {
  Assigned { term: Term { formula: :call(:not_available, []), kind: :missing }, fixed: 1 }
}

pub fn Chart.find(self, key: Key) -> Assigned? {
  if @keys is some(keys) { return @items[try keys.get(key)] }

  :whole(index) = key else return none
  @items[try position_in_list(index, @items.size)]
}

fn position_in_list(index: Int, size: Size) -> Size? {
  if -size <= index < size { index.floor_mod(size) } else { none }
}
