import ../../share/crystal { max_holds }

fn texts_at(places: [(F64, F64)]) -> List<Text> {
  marks = List.filled_by(places.size, i => Mark { number: i + 1, x: places[i].0, y: places[i].1 })
  lines_for(marks).map(line => line.text)
}

test "holds only share a label if they're close in both directions" {
  expect texts_at([]).is_empty()
  expect texts_at([(50.0, 50.0), (60.0, 50.0), (51.0, 90.0)]) == ["1", "2", "3"]
  expect texts_at([(50.0, 50.0), (20.0, 50.0), (48.0, 52.0)]) == ["2", "1, 3"]
}

test "a label that grows into its neighbor goes below, or is shared if there's no room there" {
  expect texts_at([(57.0, 95.0), (50.0, 95.0)]) == ["1", "2"]
  expect texts_at([(57.0, 95.0), (50.0, 95.0), (50.0, 95.0)]) == ["1, 2, 3"]
  expect texts_at([(57.0, 50.0), (50.0, 50.0), (50.0, 50.0)]) == ["1", "2, 3"]
}

test "a plan that goes back and forth keeps a label on each side, with two lines if it's long" {
  expect texts_at([(40.0, 50.0), (52.0, 50.0)].repeat(5)) == ["1, 3, 5", "7, 9", "2, 4, 6", "8, 10"]
}

type Percent = Int where 0 <= it <= 100
type Places = List<(Percent, Percent)> where it.size <= max_holds

test "wherever the holds fall, each number is written once" (places: Places) {
  texts = texts_at(places.map(((x, y)) => (F64(x), F64(y))))
  numbers = texts.flat_map(text => text.split(',').list().filter_map(it => it.trim().to_int()))
  expect numbers.sorted() == List.filled_by(places.size, i => i + 1)
}
