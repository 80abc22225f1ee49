// The birds, and who their parents are.

// A bird's position in its pedigree.
pub type Id = Size

pub table Sex | parent: Str {
  cock        | "father"
  hen         | "mother"
}

// An unknown parent is none. It has no id, so it can't be taken for another bird.
pub data Parents { father: Id? = none, mother: Id? = none }

pub fn Parents.are_unknown(self) -> Bool { @father is none and @mother is none }

fn Parents.known(self) -> List<Id> { [@father, @mother].filter_map(parent => parent) }

// Returns true if each known parent has a smaller id than `limit`.
pub fn Parents.come_before(self, limit: Size) -> Bool {
  (if @father is some(father) { father < limit } else { true })
    and (if @mother is some(mother) { mother < limit } else { true })
}

pub data Bird {
  ring: Text,
  name: Text = "",
  sex: Sex? = none,
  parents: Parents = Parents {},
  has_row: Bool = true,  // It's false if the records only name this bird as a parent.
}

// Returns its name, if it has one, and its ring.
pub fn Bird.title(self) -> Text {
  if @name.is_empty() { @ring } else { "{@name} ({@ring})" }
}

pub spec fn has_sex(birds: [Bird], id: Id?, sex: Sex) -> Bool {
  known = id else return true
  known < birds.size and birds[known].sex == sex
}

pub type Pedigree { pub readonly birds: List<Bird> = [] }
  // Parents come before their young, so no bird is its own ancestor.
  claim every id, bird in @birds { bird.parents.come_before(id) }

pub fn Pedigree.new() -> Pedigree { Pedigree {} }

pub fn Pedigree.add(edit self, take bird: Bird) -> Id {
  require bird.parents.come_before(@birds.size)

  @birds.push(bird)
  @birds.size - 1
}

// Returns these birds and all their recorded ancestors, youngest first.
pub fn Pedigree.ancestors(self, young: [Id]) -> List<Id> {
  var is_ancestor = List.filled(@birds.size, false), found = List<Id>()
  for id in young { is_ancestor[id] = true }
  for id, bird in reverse @birds {
    if not is_ancestor[id] { continue }
    found.push(id)
    for parent in bird.parents.known() { is_ancestor[parent] = true }
  }

  found
}
