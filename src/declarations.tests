// Each of `copiers` is a source and its original.
fn declared(first_hand: [Str], copiers: [(Str, Str)]) -> Declarations {
  var all = Declarations.new()
  for source in first_hand { all.add_first_hand(source) }
  for (source, original) in copiers { all.add_copier(source, original) }
  all
}

test "a rename reaches both ends of a declaration, and leaves no trace of the old name" {
  var all = declared(["a"], [("b", "a"), ("c", "b")])
  all.rename("a", "x")
  all.rename("b", "y")
  expect all == declared(["x"], [("y", "x"), ("c", "y")])
}

test "two names become one, with the originals and copiers of both, each once" {
  var all = declared([], [("a", "p"), ("a", "q"), ("b", "q"), ("x", "a"), ("y", "a"), ("y", "b")])
  all.rename("a", "b")
  expect all == declared([], [("b", "p"), ("b", "q"), ("x", "b"), ("y", "b")])
}

test "a merged source is first-hand if either of the two was" {
  var all = declared(each("a", "b", "a b").words().list(), [("c", "a")])
  all.rename("a", "b")
  expect all == declared(["b"], [("c", "b")])
}

test "a source isn't merged with one that it copies, directly or through others" {
  before = declared(["a"], [("b", "a"), ("c", "b"), ("d", "c")])
  (from, to) = each(("b", "c"), ("c", "b"), ("b", "d"), ("d", "b"), ("a", "d"))
  var all = copy before
  expect all.rename(from, to) fails Refusal(refusal)
    and refusal == Refusal { source: to, reason: :copies_itself }
  expect all == before
}

test "a first-hand source isn't merged with a copier" {
  before = declared(["a"], [("b", "c")])
  var all = copy before
  expect all.rename("a", "b") fails Refusal { source: "b", reason: :first_hand_and_copier }
  expect all.rename("b", "a") fails Refusal { source: "a", reason: :first_hand_and_copier }
  expect all == before
}
