// Numbers a release's licenses, so that sets of them are small and quick to compare.
import bitset { BitSet }
import ./terms { License, Terms }

pub type Catalog { licenses: List<License> = [], numbers: Map<License, Size> = Map() }
  claim every license, number in @numbers { @licenses.get(number) == license }
  claim every number, license in @licenses { @numbers.get(license) == number }

pub fn Catalog.of(terms: Terms) -> Catalog {
  var catalog = Catalog {}
  catalog.add(terms)
  catalog
}

fn Catalog.add(edit self, terms: Terms) {
  match terms {
    :license(license) => if not @numbers.has(license) {
      @numbers[license] = @licenses.size
      @licenses.push(license)
    }
    :all(parts) | :either(parts) => for part in parts { @add(part) }
  }
}

// The numbers of those licenses that are in the catalog.
pub spec fn Catalog.numbers_of(self, licenses: [License]) -> [Int] {
  claim every number: Int {
    result.has(number) == (0 <= number < @licenses.size and licenses.has(@licenses[number]))
  }

  range_list(0, @licenses.size).filter(number => licenses.has(@licenses[number]))
}

pub fn Catalog.set_of(self, license: License) -> BitSet {
  number = @numbers.get(license) else panic("each of the release's licenses has a number")
  BitSet.of([number])
}

pub fn Catalog.licenses_in(self, set: BitSet) -> List<License> {
  claim every number: Int { set.has(number) == @numbers_of(result).has(number) }
  claim every license in result { @licenses.has(license) }
  claim result.all_distinct(license => license)

  set.list().map(number => @licenses[number])
}
