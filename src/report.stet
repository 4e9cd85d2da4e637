// Chooses what the report shows, and writes it in Markdown.
import printf
import ./golang { Checker }
import ./limit { Limit }
import ./partners { Partner, Partners }
import ./styles { Style }
import ./usage { Usage }
import ./workspace { Workspace }

// What's said about one of the library's functions.
pub data Section {
  callee: Text,
  calls: List<Usage>,
  packages: Size,
  partners: List<Partner>,
  entries: List<Entry>,
}

// A style, and the call that's shown for it. There's no code if none of its calls compiles.
pub data Entry { style: Style, shown: Usage, code: Text? }

// Its styles share out its calls and their packages, and each shows one of its own calls.
spec fn Section.is_fair(self) -> Bool {
  @entries.sum(entry => entry.style.usages.size) == @calls.size
    and (every call in @calls {
      any entry in @entries { entry.style.usages.has(call) }
    })
    and every entry in @entries {
      entry.style.usages.has(entry.shown)
        and entry.style.voters.size <= @packages
        and every call in entry.style.usages { @calls.has(call) }
    }
}

// An entry's code is just what Go returned, once it had checked that very call's draft.
spec fn Entry.was_checked(self) -> Bool {
  @code is none
    or any Checker.format(_, source, caller, _) returned formatted {
      @code == formatted and caller == @shown.package and @shown.draft?.source == source
    }
}

pub fn choose(usages: [Usage], all_partners: Partners, workspace: Workspace) -> List<Section> {
  claim every usage in usages {
    any section in result { section.callee == usage.callee }
  }

  claim every section in result {
    section.calls == usages.filter(usage => usage.callee == section.callee)
      and section.packages == styles.packages_of(section.calls).size
      and section.partners == partners.of(all_partners, section.callee)
      and section.is_fair()
  }

  claim every section in result {
    every entry in section.entries { entry.was_checked() }
  }

  functions = usages.group_by(usage => usage.callee).entry_list()
  var sections = List<Section>()
  for function in functions.sorted_by(each => (-styles.packages_of(each.value).size, each.key)) {
    own_partners = partners.of(all_partners, function.key)
    sections.push(Section.of(function.key, function.value, own_partners, workspace))
  }

  sections
}

fn Section.of(
  callee: Str,
  calls: [Usage],
  own_partners: [Partner],
  workspace: Workspace,
) -> Section {
  claim result.callee == callee and result.calls == calls and result.partners == own_partners
  claim result.packages == styles.packages_of(result.calls).size and result.is_fair()
  claim every entry in result.entries { entry.was_checked() }

  packages = styles.packages_of(calls)
  var entries = List<Entry>()
  for style in styles.group(calls) {
    proof pigeonhole(style.voters.keys(), voter => voter, packages.keys())
    entries.push(best_example(style, workspace))
  }

  Section { callee, calls, packages: packages.size, partners: own_partners, entries }
}

fn best_example(style: Style, workspace: Workspace) -> Entry {
  claim identical(result.style, style) and style.usages.has(result.shown)
  claim result.was_checked()

  var refused = Set<(Text, Text)>()
  for usage in style.candidates() {
    draft = usage.draft else panic("a candidate has a draft")
    attempt = (usage.package, draft.source)
    if refused.has(attempt) { continue }
    if workspace.compile(usage.package, draft.value) is some(code) {
      return Entry { style, shown: usage, code }
    }

    refused.add(attempt)
  }

  first = style.usages.min_by(usage => (usage.file, usage.line)) else panic("a style has a call")
  Entry { style, shown: first, code: none }
}

// The report has just a title, and these lines for each section.
pub spec fn layout(library: Str, sections: [Section], limit: Limit?) -> [u8] {
  title(library).bytes + sections.flat_map(section => section_layout(section, limit))
}

spec fn section_layout(section: Section, limit: Limit?) -> [u8] {
  if limit is some(most) and section.entries.size > most.count {
    first_styles(section, most.count) + other(section.entries[most.count..], section.packages).bytes
  } else {
    first_styles(section, section.entries.size)
  }
}

spec fn first_styles(section: Section, count: Int) -> [u8] {
  heading(section).bytes + range_list(0, count).flat_map(at => entry_layout(section, at))
}

spec fn entry_layout(section: Section, at: Int) -> [u8] {
  entry = section.entries.get(at) else return []
  style_heading(at, entry.style, section.packages).bytes + example(entry).bytes
}

// A limit puts Other in place of the styles after the first N, and changes nothing above them.
pub proof fn folding_changes_no_style(section: Section, limit: Limit) {
  require limit.count < section.entries.size

  spec kept = first_styles(section, limit.count)
  spec later = range_list(limit.count, section.entries.size)
  claim section_layout(section, none) == kept + later.flat_map(at => entry_layout(section, at))
  claim section_layout(section, limit)
    == kept + other(section.entries[limit.count..], section.packages).bytes

  range_list_join(0, limit.count, section.entries.size)
}

pub proof fn few_styles_are_not_folded(section: Section, limit: Limit) {
  require section.entries.size <= limit.count

  claim section_layout(section, limit) == section_layout(section, none)
}

// However many styles are folded, Other has no more votes than the function has callers.
pub proof fn other_is_at_most_everyone(section: Section, shown: Size) {
  require section.is_fair() and section.packages == styles.packages_of(section.calls).size
  require shown <= section.entries.size

  claim voters_of(section.entries[shown..]).size <= section.packages

  pigeonhole(
    voters_of(section.entries[shown..]).keys(),
    voter => voter,
    styles.packages_of(section.calls).keys(),
  )
}

// Styles are folded only here, once all has been chosen, so a limit can't change those that are
// shown.
pub fn write(library: Str, sections: [Section], limit: Limit?) -> Text {
  claim result.bytes == layout(library, sections, limit)

  var text = title(library)
  for section in sections { text.add(write_section(section, limit)) }
  text
}

fn write_section(section: Section, limit: Limit?) -> Text {
  claim result.bytes == section_layout(section, limit)

  shown = section.entries.first_items(limit?.count else section.entries.size)
  var text = heading(section)
  for at, entry in shown {
    invariant text.bytes == first_styles(section, at)

    text.add(style_heading(at, entry.style, section.packages))
    text.add(example(entry))
  }

  folded = section.entries[shown.size..]
  if not folded.is_empty() { text.add(other(folded, section.packages)) }
  text
}

fn title(library: Str) -> Text { "# Examples of {printf.replace_control_chars(library)}\n" }

fn heading(section: Section) -> Text {
  calls = section.calls.size.with_noun("call", "calls")
  "\n## {section.callee}\n\n{calls} in {section.packages.with_noun("package", "packages")}.\n"
    + often_followed_by(section.partners)
}

fn often_followed_by(listed: [Partner]) -> Text {
  if listed.is_empty() { return "" }
  phrases = listed.map(each => "{each.name} ({each.packages.with_noun("package", "packages")})")
  "\nOften followed by {phrases.join(", ")}.\n"
}

fn style_heading(at: Size, style: Style, packages: Size) -> Text {
  // The number of votes that's printed is the number of packages that use the style.
  claim result.starts_with("\n### Style {at + 1}: {style.voters.size.with_commas()} of ")

  "\n### Style {at + 1}: {share(style.votes(), packages)}\n\nSteps: {style.steps.join(" → ")}\n\n"
}

fn other(folded: [Entry], packages: Size) -> Text {
  claim result.starts_with("\n### Other: {voters_of(folded).size.with_commas()} of ")

  "\n### Other: {share(voters_of(folded).size, packages)}\n\n"
    + "Folded from {folded.size.with_noun("style", "styles")}.\n"
}

// Other is one style, so a package has one vote for it, however many of the folded styles it uses.
fn voters_of(folded: [Entry]) -> Set<Text> {
  claim every entry in folded {
    every call in entry.style.usages { result.has(call.package) }
  }

  claim every voter in result {
    any entry in folded {
      any call in entry.style.usages { call.package == voter }
    }
  }

  var voters = Set<Text>()
  for entry in folded { voters.add_all(entry.style.voters) }
  voters
}

fn share(votes: Size, packages: Size) -> Text {
  percent = (votes * 100 + packages / 2) / packages
  "{votes.with_commas()} of {packages.with_noun("package", "packages")} ({percent}%)"
}

// No line of Go starts with three backticks, so the code can't end the fence.
fn example(entry: Entry) -> Text {
  // An example starts by naming its file and line, and then has all of its code.
  claim if entry.code is some(code) {
    result.starts_with("From {printf.replace_control_chars(entry.shown.file)}:{entry.shown.line}:")
      and result.ends_with("```go\n{code}```\n")
  }

  match entry.code {
    some(code) => "From {origin(entry.shown)}:\n\n```go\n{code}```\n"
    none => "No call in this style can be cut down to an example that compiles. See {origin(entry.shown)}.\n"
  }
}

fn origin(usage: Usage) -> Text { "{printf.replace_control_chars(usage.file)}:{usage.line}" }
