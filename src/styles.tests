import ./draft { Draft }

// Each letter is a step.
fn steps_of(letters: Str) -> List<Text> { letters.char_list().map(letter => "{letter}") }

fn call(package: Str, letters: Str, source: Str = "", unfamiliar_count: Size = 0) -> Usage {
  draft = Frozen.of(Draft {
    source,
    own_types: [],
    unfamiliar_count,
    guess_count: 0,
    hides_handling: false,
    loose_ends: 0,
  })

  Usage { callee: "F", package, file: "{package}.go", line: 1, steps: steps_of(letters), draft }
}

fn summary(usages: [Usage]) -> List<Text> {
  group(usages).map(style => "{style.steps.join("")} {style.votes()}")
}

expect summary([]).is_empty()

test "a package that repeats itself doesn't outvote two others" {
  usages = List.filled(100, call("a", "F")) + [call("b", "xF"), call("c", "xF")]
  expect summary(usages) == ["xF 2", "F 1"]
}

test "a package votes for each style that it uses, and once for a style's variations" {
  usages = [call("a", "abcF"), call("a", "abcdF"), call("a", "F"), call("b", "abcdF")]
  expect summary(usages) == ["abcdF 2", "F 1"]
}

test "one step in four may differ" {
  expect summary([call("a", "abcF"), call("b", "axcF")]) == ["abcF 2"]
  expect summary([call("a", "abF"), call("b", "axF")]) == ["abF 1", "axF 1"]
}

test "a chain of small differences doesn't make one style" {
  expect summary([call("a", "abcF"), call("b", "abzF"), call("c", "ayzF")]) == ["abcF 2", "ayzF 1"]
}

test "the example is typical before it's clear, and clear before it's short" {
  usages = [
    call("rare", "abxF", "1"),
    call("private", "abcF", "1", 1),
    call("long", "abcF", "1\n2\n3"),
    call("short", "abcF", "1\n2"),
    Usage { ..call("broken", "abcF"), draft: none },
  ]
  expect group(usages)[0].candidates().map(usage => usage.package)
    == ["short", "long", "private", "rare"]
}

test "a call that can't show its handling is the example only after those with the same steps" {
  plain = call("hidden", "abcF", "1")
  draft = plain.draft else panic("it has one")
  usages = [
    call("rare", "abxF", "1"),
    Usage { ..plain, draft: Frozen.of(Draft { ..draft.value, hides_handling: true }) },
    call("private", "abcF", "1\n2\n3", 1),
  ]
  expect group(usages)[0].candidates().map(usage => usage.package) == ["private", "hidden", "rare"]
}

// There are few of each, so that generated calls often overlap.
type Caller = a | b | c
type Step = p | q
data Sample { caller: Caller, extra: [Step?; 3], size: u8 }

fn calls_of(samples: [Sample]) -> List<Usage> {
  samples.map(sample => {
    letters = sample.extra.filter_map(step => step?.name).join("")
    call(sample.caller.name, "xF{letters}", "x".repeat(Int(sample.size)))
  })
}

fn outcome(usages: [Usage]) -> List<(List<Text>, Size, Usage)> {
  group(usages).map(style => (style.steps, style.votes(), style.candidates()[0]))
}

test "repeating or reordering calls changes no vote, rank or example" (samples: List<Sample>) {
  usages = calls_of(samples)
  for repeated in usages.first_items(3) {
    expect outcome(List.filled(9, repeated) + usages).map(each => (each.0, each.1, each.2.file))
      == outcome(usages.reversed()).map(each => (each.0, each.1, each.2.file))
  }
}

test "each call is in one style, which is like it, and votes count packages" (
  samples: List<Sample>,
) {
  usages = calls_of(samples)
  styles = group(usages)
  expect styles.map(style => -style.votes()).is_sorted()
  for usage in usages { expect styles.count(style => style.usages.has(usage)) == 1 }

  expect styles.sum(style => style.usages.size) == usages.size
  for style in styles {
    expect style.votes()
      == Caller.all.count(caller => style.usages.any(usage => usage.package == caller.name))
    expect style.usages.all(usage => plain_distance(style.steps, usage.steps) <= 1)
  }
}

fn plain_distance(a: [Text], b: [Text]) -> Int {
  if a.is_empty() or b.is_empty() { return a.size + b.size }
  if a[0] == b[0] { return plain_distance(a[1..], b[1..]) }
  1 + min(plain_distance(a[1..], b[1..]), min(plain_distance(a[1..], b), plain_distance(a, b[1..])))
}

test "distance agrees with its definition" (a: [Step?; 5], b: [Step?; 5]) {
  first = steps_of(a.filter_map(step => step?.name).join(""))
  second = steps_of(b.filter_map(step => step?.name).join(""))
  expect distance(first, second) == plain_distance(first, second)
}
