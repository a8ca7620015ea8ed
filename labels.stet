// Gives each label a number, so that a block needn't hold its text.

const slot_count = 64

internal type Labels {
  internal readonly texts: List<Text> = [],
  numbers: Map<Text, u32> = Map(),

  // The number of the last label to use each slot. It's only a guess, and is always checked.
  guesses: [u32; slot_count] = [0; slot_count],
}
  // The two tables agree, so no label has two numbers.
  claim every text, number in @numbers { @texts.get(number) == text }
  claim every number, text in @texts { @numbers.get(text) is some(found) and found == number }

  // A number keeps its label for good.
  claim every method { (old @texts).is_prefix_of(@texts) }

internal fn Labels.new() -> Labels { Labels {} }

// A label is nearly always a literal. Once this is inlined, its slot is a constant, and the
// comparison takes a few instructions.
internal inline fn Labels.number(edit self, label: Str) -> u32 {
  claim result < @texts.size and @texts[result] == label
  claim every number, text in @texts { (text == label) == (number == result) }

  slot = slot_of(label)
  guess = @guesses[slot]
  if guess < @texts.size and @texts[guess] == label { return guess }
  number = @find(label) else @add(label)
  @guesses[slot] = number
  number
}

// Returns a label's number, if it has been given one.
internal fn Labels.find(self, label: Str) -> u32? {
  claim every number, text in @texts {
    (text == label) == (result is some(found) and found == number)
  }

  claim if result is some(number) { number < @texts.size }

  @numbers.get(label)
}

fn Labels.add(edit self, label: Str) -> u32 {
  proved require not @numbers.has(label)

  number = u32(@texts.size)
  @texts.push(label)
  @numbers[label] = number
  number
}

inline fn slot_of(label: Str) -> Size {
  if label.is_empty() { return 0 }
  (label.size + 5 * Int(label[0]) + 3 * Int(label[label.size - 1])) % slot_count
}

test "labels that share a slot keep their own numbers" {
  var labels = Labels.new()
  expect slot_of("key") == slot_of("kay")
  expect ["key", "kay", "", "key", "kay", ""].map(text => labels.number(text)) == [0, 1, 2, 0, 1, 2]
}
