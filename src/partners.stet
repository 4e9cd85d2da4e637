// Finds each method's partners: those that its callers often go on to call on the same object.
import ./flow { Flow }
import ./outline { Function }

const most_partners = 3

pub data Partner { name: Text, packages: Size }

// For each of the library's methods that's called.
pub type Partners = Map<Text, List<Partner>>

// A package calls a method. If there's a follower, it follows one of those calls.
pub data Sighting { package: Text, method: Text, follower: Text? }

pub fn sightings_in(package: Str, function: Function) -> List<Sighting> {
  claim every sighting in result { sighting.package == package }

  var methods = Set<Text>()
  for statement in function.statements {
    for operation in statement.operations {
      if operation.is_library_method() { methods.add(operation.name) }
    }
  }

  methods.keys().map(method => Sighting { package, method, follower: none })
    + Flow.of(function).pairs().map(((method, follower)) => Sighting { package, method, follower })
}

// How many different packages the sightings are from.
spec fn distinct(sightings: [Sighting]) -> Int {
  SpecSet.of(sightings.map(each => each.package)).size()
}

spec fn votes(sightings: [Sighting], name: Text) -> Int {
  distinct(sightings.filter(each => each.follower == name))
}

// There are three at most, and each follows in more than a third of the packages that call the
// method.
spec fn are_earned(listed: [Partner], sightings: [Sighting]) -> Bool {
  listed.size <= 3 and every partner in listed {
    partner.packages == votes(sightings, partner.name)
      and 3 * partner.packages > distinct(sightings)
  }
}

// One that follows so often is only left out for three that follow at least as often.
spec fn are_complete(listed: [Partner], sightings: [Sighting]) -> Bool {
  every sighting in sightings {
    if sighting.follower is some(name) and 3 * votes(sightings, name) > distinct(sightings) {
      (any partner in listed { partner.name == name })
        or (listed.size == 3
          and every partner in listed { partner.packages >= votes(sightings, name) })
    }
  }
}

pub fn choose(sightings: [Sighting]) -> Partners {
  claim every sighting in sightings { result.has(sighting.method) }
  claim every method, listed in result {
    are_earned(listed, sightings.filter(each => each.method == method))
      and are_complete(listed, sightings.filter(each => each.method == method))
  }

  var partners = Map<Text, List<Partner>>()
  for method, own in sightings.group_by(each => each.method) {
    partners[method] = choose_among(own)
  }

  partners
}

// The sightings are all of one method.
fn choose_among(sightings: [Sighting]) -> List<Partner> {
  claim are_earned(result, sightings)
  claim are_complete(result, sightings)

  callers = count_packages(sightings)
  var partners = List<Partner>()
  names = Set.of(sightings.filter_map(each => each.follower)).keys()
  prove every each in sightings {
    if each.follower is some(name) { names.has(name) }
  }

  for done, name in names {
    invariant every partner in partners {
      partner.packages == votes(sightings, partner.name) and 3 * partner.packages > callers
    }

    invariant every earlier in names[..done] {
      if 3 * votes(sightings, earlier) > callers {
        any partner in partners { partner.name == earlier }
      }
    }

    packages = count_votes(sightings, name)
    if packages * 3 > callers { partners.push(Partner { name, packages }) }
  }

  foremost(partners)
}

fn foremost(partners: [Partner]) -> List<Partner> {
  claim result.size <= 3 and every partner in result { partners.has(partner) }
  claim every partner in partners {
    result.has(partner)
      or (result.size == 3 and every kept in result { kept.packages >= partner.packages })
  }

  partners.sorted_by(partner => (-partner.packages, partner.name)).first_items(most_partners)
}

fn count_votes(sightings: [Sighting], name: Text) -> Size {
  claim result == votes(sightings, name)

  count_packages(sightings.filter(each => each.follower == name))
}

fn count_packages(sightings: [Sighting]) -> Size {
  claim result == distinct(sightings)

  Set.of(sightings.map(each => each.package)).size
}

pub fn of(partners: Partners, method: Str) -> [Partner] { partners.get(method) else [] }
