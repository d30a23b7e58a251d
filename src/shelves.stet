// Positions of counts, filed by their districts, to find the groups that may cover a new one or be
// covered by it.
//
// If one group covers another, it has every one of the other's districts, so any of those will do
// to find the pair. But the districts of a broad group, which has more than half of them, would
// cost much and rule out little. So those groups share one shelf.
import ./disclosure { Group, covers }

type Shelf =
  | broad_groups
  | each_district(Size)  // the other groups, by each district, for those that may cover a new one
  | one_district(Size)   // the same groups, by just one, for those that a new one may cover

// A section, such as a bucket of counts, has shelves of its own and is searched by itself. The
// sections share one map, which is quicker than a map for each.
pub type Shelves<Section: Key + Plain> {
  pub readonly district_count: Size,
  positions: Map<(Shelf, Section), List<Size>> = Map(),
}

pub fn Shelves.new(district_count: Size) -> Shelves<Section> { Shelves { district_count } }

pub spec fn is_broad_among(group: Group, district_count: Int) -> Bool {
  group.districts.size_for_claims() > district_count / 2
}

pub fn is_broad(group: Group, district_count: Size) -> Bool {
  claim result == is_broad_among(group, district_count)

  group.districts.size() > district_count / 2
}

pub spec fn Shelves.has(self, section: Section, group: Group, position: Int) -> Bool {
  if is_broad_among(group, @district_count) {
    @is_on(:broad_groups, section, position)
  } else {
    (every district: Size {
      if group.districts.has(district) { @is_on(:each_district(district), section, position) }
    })
      and any district: Size {
        group.districts.has(district) and @is_on(:one_district(district), section, position)
      }
  }
}

spec fn Shelves.is_on(self, shelf: Shelf, section: Section, position: Int) -> Bool {
  @positions.get((shelf, section)) is some(listed) and any each in listed { each == position }
}

// Everything that was on the earlier shelves is still there.
pub spec fn Shelves.builds_on(self, earlier: Shelves<Section>) -> Bool {
  @district_count == earlier.district_count and every shelf: Shelf {
    every section: Section {
      every position: Int {
        if earlier.is_on(shelf, section, position) { @is_on(shelf, section, position) }
      }
    }
  }
}

pub fn Shelves.add(edit self, section: Section, group: Group, position: Size) {
  claim @has(section, group, position) and @builds_on(old self)

  if is_broad(group, @district_count) { return @put(:broad_groups, section, position) }

  districts = group.districts.list()
  @put(:one_district(@rarest(section, districts)), section, position)
  for district in districts { @put(:each_district(district), section, position) }
}

fn Shelves.put(edit self, shelf: Shelf, section: Section, position: Size) {
  claim @is_on(shelf, section, position) and @builds_on(old self)

  @positions.get_or_insert((shelf, section), []).push(position)
}

// A broad group is only offered other broad ones. It has to find the rest in some other way.
pub spec fn Shelves.offers(self, shelved: Group, to: Group) -> Bool {
  is_broad_among(shelved, @district_count) or not is_broad_among(to, @district_count)
}

pub spec fn are_nested(a: Group, b: Group) -> Bool { covers(a, b) or covers(b, a) }

// Returns the shelves that may have a group on offer that covers this one or is covered by it.
pub fn Shelves.to_search(self, section: Section, group: Group) -> List<[Size]> {
  claim every position: Size {
    every other: Group {
      if @has(section, other, position) and @offers(other, group) and are_nested(group, other) {
        any shelf in result { shelf.has(position) }
      }
    }
  }

  broad = @on(:broad_groups, section)
  if is_broad(group, @district_count) { return [broad] }

  districts = group.districts.list()
  var shelves = List<[Size]>()
  shelves.reserve(2 + districts.size)
  shelves.push(broad)
  shelves.push(@on(:each_district(@rarest(section, districts)), section))
  for district in districts { shelves.push(@on(:one_district(district), section)) }
  shelves
}

fn Shelves.on(self, shelf: Shelf, section: Section) -> [Size] {
  @positions.get((shelf, section)) else []
}

// The district with the fewest counts. One that many groups share, such as a capital, would have
// each of them compared with all the others.
fn Shelves.rarest(self, section: Section, districts: [Size]) -> Size {
  claim districts.has(result)

  districts.min_by(district => @on(:each_district(district), section).size)
    else panic("a group has a district")
}
