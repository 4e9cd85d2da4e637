// Finds each method's partners: those that its callers often go on to call on the same object.
import ./flow { Flow }
import ./outline { Function }

const most_partners = 3

pub data Partner { name: Text, packages: Size }

// For each of the library's methods that's called.
pub type Partners = Map<Text, List<Partner>>

// A package calls a method. If there's a follower, it follows one of those calls.
pub data Sighting { package: Text, method: Text, follower: Text? }

pub fn sightings_in(package: Str, function: Function) -> List<Sighting> {
  claim every sighting in result { sighting.package == package }

  var methods = Set<Text>()
  for statement in function.statements {
    for operation in statement.operations {
      if operation.is_library_method() { methods.add(operation.name) }
    }
  }

  methods.keys().map(method => Sighting { package, method, follower: none })
    + Flow.of(function).pairs().map(((method, follower)) => Sighting { package, method, follower })
}

pub fn choose(sightings: [Sighting]) -> Partners {
  var partners = Map<Text, List<Partner>>()
  for method, own in sightings.group_by(sighting => sighting.method) {
    partners[method] = choose_among(own)
  }

  partners
}

// The sightings are all of one method.
fn choose_among(sightings: [Sighting]) -> List<Partner> {
  callers = packages_of(sightings).size
  var partners = List<Partner>()
  for name in Set.of(sightings.filter_map(sighting => sighting.follower)) {
    packages = packages_of(sightings.filter(sighting => sighting.follower == name)).size
    if packages * 3 > callers { partners.push(Partner { name, packages }) }
  }

  partners.sort_by(partner => (-partner.packages, partner.name[..]))
  partners.truncate(most_partners)
  partners
}

fn packages_of(sightings: [Sighting]) -> Set<Text> {
  Set.of(sightings.map(sighting => sighting.package))
}

pub fn of(partners: Partners, method: Str) -> [Partner] { partners.get(method) else [] }
