// A dictionary's siblings, which are its network's other AS numbers.
// - Its *listed* siblings are the ones that it was published with. They're saved and shown, and no
//   other dictionary can list them.
// - Its *counted* siblings leave out any whose own dictionary another member holds. Lookups go by
//   these alone.
part of state

// ---- Listed siblings

// Whether the dictionary of this AS may be saved with these siblings.
fn are_fit_siblings(asn: Asn, siblings: [Asn]) -> Bool {
  every at, sibling in siblings {
    not is_private(asn)
      and not is_private(sibling)
      and sibling != asn
      and (at == 0 or siblings[at - 1] < sibling)
  }
}

// The AS numbers that a dictionary may be published with.
pub type Numbers { pub readonly asn: Asn, pub readonly siblings: Siblings }
  claim are_fit_siblings(@asn, @siblings)

pub fn Numbers.new(asn: Asn, siblings: Siblings) -> Numbers {
  proved require are_fit_siblings(asn, siblings)

  Numbers { asn, siblings }
}

pub spec fn Publication.lists(self, number: Int) -> Bool {
  any sibling in @siblings { sibling == number }
}

// Whether the AS has a dictionary, and that lists this number.
pub spec fn State.is_lister(self, asn: Asn, number: Int) -> Bool {
  @publications.row(asn) is some(row) and row.lists(number)
}

pub spec fn State.has_no_shared_siblings(self) -> Bool {
  every number: Int {
    every one: Asn {
      every other: Asn {
        if @is_lister(one, number) and @is_lister(other, number) { one == other }
      }
    }
  }
}

// Returns the dictionary that lists each of these numbers, for those that are listed.
pub fn State.listers(self, numbers: [Int]) -> Map<Int, Asn> {
  claim every number: Int {
    every asn: Asn {
      (result.get(number) == asn) == (numbers.has(number) and @is_lister(asn, number))
    }
  }

  // Asking for each number would slow a lookup along a path even while there are no siblings.
  var found = Map<Int, Asn>()
  if @publications.count_by(it => it.has_siblings, true) == 0 { return found }
  for number in numbers {
    if @publications.find(it => it.sibling, number) is some((asn, _)) { found[number] = asn }
  }

  found
}

// ---- Counted siblings

// A sibling counts for nothing while another member holds that number's dictionary.
pub spec fn State.is_counted_sibling(self, publication: Publication, number: Int) -> Bool {
  publication.lists(number)
    and not (Asn.of(number) is some(sibling)
      and @publications.row(sibling) is some(held)
      and held.owner != publication.owner)
}

// Whether the AS has a dictionary, and this number is either that AS or a sibling that counts.
pub spec fn State.serves(self, asn: Asn, number: Int) -> Bool {
  @publications.row(asn) is some(row) and (asn == number or @is_counted_sibling(row, number))
}

pub fn State.counted_siblings(self, publication: Publication) -> List<Int> {
  claim every number: Int {
    result.has(number) == @is_counted_sibling(publication, number)
  }

  publication.siblings
    .filter(sibling => not @is_held_by_another(sibling, publication.owner))
    .map(sibling => Int(sibling))
}

// Returns the dictionary that lists each of these numbers, for those whose listing counts.
pub fn State.counted_listers(self, numbers: [Int]) -> Map<Int, Asn> {
  claim every number: Int {
    every asn: Asn {
      (result.get(number) == asn)
        == (numbers.has(number)
          and @publications.row(asn) is some(row)
          and @is_counted_sibling(row, number))
    }
  }

  var found = @listers(numbers)
  found.retain((number, asn) => {
    lister = @publications.get(asn) else panic("an index only has rows of its table")
    not @is_held_by_another(number, lister.owner)
  })

  found
}

fn State.is_held_by_another(self, number: Int, member_id: Str) -> Bool {
  Asn.of(number) is some(asn) and @publications.get(asn) is some(row) and row.owner != member_id
}
