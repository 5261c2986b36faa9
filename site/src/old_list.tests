import page
import ./keeping { keep, note_curves, recall }
import ./pushing_out { comes_back, half_finished, made_up, stack_key }

with Storage = page.FakeStorage.new()

// This is `half_finished` as a page with a list of the latest saved it, in ten puzzles from 10
// to 19.
fn store_older_pages_stacks(latest: Text?) {
  text = `{"notches":[[[2,0,0,0,2,5,0,2],[0,0,2,5,1,6,0,3]],[[0,3,0,0,5,0,6,3],[1,2,0,0,1,0,3,2]]],"places":[{"is_on_pot":true,"turn":0},{"is_on_pot":false,"turn":0}],"order":[0,1],"medal":"unaided"}`
  for seed in 10..20 { _ = Storage.set(:local, stack_key(seed), text) }
  _ = Storage.set(:local, "stack/latest", latest)
}

fn list_of(seeds: [Int]) -> Text { json.encode(seeds.map(seed => stack_key(seed))) }

fn survivors_of_moves_in(seeds: [Int]) -> List<Int> {
  board = half_finished()
  for seed in seeds { keep(made_up(seed), board, :by_ear) }
  List.filled_by(10, i => 10 + i).filter(seed => comes_back(seed, board))
}

test "stacks that an older page saved go in the order of its list" {
  store_older_pages_stacks(list_of([15, 10, 19, 11, 18, 12, 17, 13, 16, 14]))
  expect survivors_of_moves_in([]).size == 10
  expect survivors_of_moves_in([16, 1, 2, 1, 3]) == [10, 11, 12, 15, 16, 18, 19]
  expect Storage.get(:local, "stack/latest") is none
}

test "one of them keeps its place in that list when its curves are seen before any move" {
  store_older_pages_stacks(list_of([19, 18, 17, 16, 15, 14, 13, 12, 11, 10]))
  text = Storage.get(:local, stack_key(10)) else panic("it was just stored")
  _ = Storage.set(:local, stack_key(10), text.replace("unaided", "by_ear"))
  note_curves(made_up(10))
  expect recall(made_up(10))?.medal == :unaided
  expect survivors_of_moves_in([1]) == [11, 12, 13, 14, 15, 16, 17, 18, 19]
}

test "if that list is lost, each of them stays until ten others have been moved in" {
  list = list_of([19, 18, 17, 16, 15, 14, 13, 12, 11, 10])
  store_older_pages_stacks(
    each(none, some(Text(list[..list.size - 1])), some(list_of([20, 21, 22])))
  )
  expect survivors_of_moves_in([0, 1, 2, 3, 4, 5, 6, 7, 8]).size == 10
  expect survivors_of_moves_in([9]) == []
}

test "a puzzle that's on that list twice counts against no stack between its two places" {
  store_older_pages_stacks(list_of([19, 10, 17, 16, 15, 14, 13, 12, 11, 10]))
  expect survivors_of_moves_in([18, 1]).has(11)
}
