import blocksort { Tag }
import ./notation { tag_of }

test "a key is made once for each entry, in order, and for nothing else" {
  words: List<Text> = ["#", "b", "+", "_", "C", "a", "|"]
  var asked = List<Text>()
  output = blocksort.sort(words, tag_of, word => {
    asked.push(word)
    word.lower_ascii()
  })

  expect output.join(" ") == "a _ # b + C |"
  expect asked == ["b", "C", "a"]
}

test "a key may borrow from its item" {
  words: List<Text> = ["a=2", "b=1"]
  expect blocksort.sort(words, tag_of, word => word[2..]) == ["b=1", "a=2"]
  expect blocksort.check(words, tag_of, word => word[2..]).size == 1
}

test "keys with a NaN go last, in their own order" {
  nan = 0.0 / 0.0
  keys: List<(Int, F64)> = [(1, 3.0), (1, nan), (1, 1.0), (0, nan), (1, 2.0)]
  output = blocksort.sort([0, 1, 2, 3, 4], _ => Tag { kind: :entry }, at => keys[at])
  expect output == [2, 4, 0, 1, 3]
  expect blocksort.check(output, _ => Tag { kind: :entry }, at => keys[at]) == []
}

test "checking reports a key with a NaN that isn't last" {
  nan = 0.0 / 0.0
  keys: List<List<F64>> = [[1.0], [0.0, nan], [nan], [F64.infinity()]]
  found = blocksort.check(keys, _ => Tag { kind: :entry }, key => key)
  expect found.map(pair => (pair.first.entry, pair.second.entry)) == [(2, 3)]
}
