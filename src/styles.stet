// Groups the calls of one function into styles, and counts each style's votes.
import ./usage { Usage }

// Two sequences are similar if at most one step in this many differs.
const steps_per_difference = 4

pub type Style {
  pub readonly steps: List<Text>,  // Its most typical sequence.
  pub readonly usages: List<Usage>,
  pub readonly voters: Set<Text>,
}
  // A package has a vote if it uses the style. A set can't hold it twice.
  claim every usage in @usages { @voters.has(usage.package) }
  claim every voter in @voters {
    any usage in @usages { usage.package == voter }
  }

fn Style.add(edit self, usage: Usage) {
  @usages.push(usage)
  @voters.add(usage.package)
}

pub fn Style.votes(self) -> Size {
  claim result == @voters.size

  @voters.size
}

// However often a package repeats a style, the style gets no more votes.
pub proof fn repeating_adds_no_vote(before: Style, after: Style, repeat: Usage) {
  require after.usages == before.usages + [repeat]
  require any earlier in before.usages { earlier.package == repeat.package }

  claim after.votes() == before.votes()
}

pub fn packages_of(usages: [Usage]) -> Set<Text> {
  claim every usage in usages { result.has(usage.package) }
  claim every package in result {
    any usage in usages { usage.package == package }
  }

  var packages = Set<Text>()
  for usage in usages { packages.add(usage.package) }
  packages
}

// Returns the styles, the one with most votes first.
pub fn group(usages: [Usage]) -> List<Style> {
  // No call is lost or made up, and the total stays the same.
  claim every usage in usages {
    any style in result { style.usages.has(usage) }
  }

  claim every style in result {
    every usage in style.usages { usages.has(usage) }
  }

  claim result.sum(style => style.usages.size) == usages.size

  leaders = choose_leaders(ranked(split(usages, Map())))
  ranked(split(usages, leaders))
}

// Puts each call in its leader's style. A sequence that has no leader is a style of its own.
fn split(usages: [Usage], leaders: Map<List<Text>, List<Text>>) -> List<Style> {
  claim every usage in usages {
    any style in result { style.usages.has(usage) }
  }

  claim every style in result {
    every usage in style.usages { usages.has(usage) }
  }

  claim result.sum(style => style.usages.size) == usages.size

  var styles = List<Style>(), positions = Map<List<Text>, Size>()
  for done, usage in usages {
    invariant styles.sum(style => style.usages.size) == done

    steps = leaders.get(usage.steps) else usage.steps
    if not positions.has(steps) {
      positions[steps] = styles.size
      styles.push(Style { steps, usages: [], voters: Set() })
    }

    styles[positions[steps]].add(usage)
  }

  styles
}

// Ties aren't broken by the number of calls, which would reward a package for repeating itself.
fn ranked(styles: [Style]) -> List<Style> {
  styles.sorted_by(style => (-style.votes(), style.steps.size, style.steps))
}

// Takes the sequences from the most popular down. Each joins the nearest leader that it's similar
// to, or else leads a style of its own. Returns each one's leader.
fn choose_leaders(sequences: [Style]) -> Map<List<Text>, List<Text>> {
  var leaders = List<List<Text>>(), leader_of = Map<List<Text>, List<Text>>()
  for sequence in sequences {
    steps = sequence.steps
    similar = leaders.filter(leader => are_similar(leader, steps))
    if similar.is_empty() { leaders.push(steps) }
    leader_of[steps] = similar.min_by(leader => distance(leader, steps)) else steps
  }

  leader_of
}

fn are_similar(a: [Text], b: [Text]) -> Bool {
  distance(a, b) <= max(a.size, b.size) / steps_per_difference
}

// How many steps have to be added, removed or replaced to make one sequence into the other.
fn distance(a: [Text], b: [Text]) -> Int {
  var row = List.filled_by(b.size + 1, at => Int(at))
  for i, step in a {
    var diagonal = replace(edit row[0], i + 1)
    for j, other in b {
      best = min(diagonal + Int(step != other), min(row[j], row[j + 1]) + 1)
      diagonal = replace(edit row[j + 1], best)
    }
  }

  row[b.size]
}

// Returns the calls that have a draft, the best example first: the most typical, then one that
// shows how its error is handled, then the one that guesses fewest types, then the one that needs
// least of other people's code, and then the one with least to read.
pub fn Style.candidates(self) -> List<Usage> {
  claim every usage in result { @usages.has(usage) }

  // No call that has a draft is passed over, and none that hides how its error is handled comes
  // before one with the same steps that doesn't.
  claim every usage in @usages { usage.draft is none or result.has(usage) }
  claim every i, first in result {
    every j, second in result {
      if i < j and first.steps == second.steps and first.draft?.hides_handling == true {
        second.draft?.hides_handling == true
      }
    }
  }

  @usages.filter(usage => usage.draft is not none).sorted_by(usage => {
    draft = usage.draft else panic("those without one were filtered out")
    obscurity = (draft.guess_count, draft.unfamiliar_count, draft.effort())
    (distance(@steps, usage.steps), draft.hides_handling, obscurity, usage.file, usage.line)
  })
}
