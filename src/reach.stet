// A run of sections along the river, and what each one's shape is once copying is worked out.
import ./ground { Ground }
import ./number { Number }

// Where a section's ground comes from. A copy may give bank stations of its own.
pub type Source = own(Ground) | copied(left_bank: Number?, right_bank: Number?)

// A section as the deck states it. Its factor and offset apply to either kind of source.
pub data Section { source: Source, factor: Number = 1, offset: Number = 0 }

// The section's ground before its own factor and offset. `previous` is the shape of the one before.
fn Section.unadjusted(self, previous: Ground?) -> Ground? {
  match @source {
    :own(given) => given
    :copied(left_bank, right_bank) => {
      original = try previous
      Ground {
        points: original.points,
        left_bank: left_bank else original.left_bank,
        right_bank: right_bank else original.right_bank,
      }
    }
  }
}

fn Section.shape(self, previous: Ground?) -> Ground? {
  // A copy has the points of the section before it, raised by its offset.
  claim if @source is :copied(_, _) and result is some(shape) {
    previous is some(original)
      and shape.points.size == original.points.size
      and every at, point in original.points {
        shape.points[at].elevation == point.elevation + @offset
      }
  }

  (try @unadjusted(previous)).adjusted(@factor, @offset)
}

fn shape_before(shapes: [Ground], at: Size) -> Ground? {
  require at <= shapes.size

  if at == 0 { none } else { shapes[at - 1] }
}

// What a run does to a section. One that's kept may still have to be restated, to keep its shape.
pub type Fate = kept | resurveyed(Ground) | dropped

pub spec fn Fate.shape(self, old_shape: Ground) -> Ground {
  if self is :resurveyed(new_ground) { new_ground } else { old_shape }
}

// The position that the section at `at` has once the dropped ones are gone.
pub spec fn new_position(fates: [Fate], at: Size) -> Int {
  require at <= fates.size

  fates[..at].count(fate => fate is not :dropped)
}

pub type Reach { pub readonly sections: List<Section> = [], pub readonly shapes: List<Ground> = [] }
  // Each shape is the one that the model would work out from the sections.
  claim @sections.size == @shapes.size
  claim every at, section in @sections { section.shape(shape_before(@shapes, at)) == @shapes[at] }

pub fn Reach.new() -> Reach { Reach {} }

// Adds a section at the end. Returns false if it has no shape, because there's nothing to copy or
// its numbers leave the range of a card.
pub fn Reach.add(edit self, section: Section) -> Bool {
  shape = section.shape(shape_before(@shapes, @shapes.size)) else return false
  @sections.push(section)
  @shapes.push(shape)
  true
}

// Gives each resurveyed section its new ground. A section that copied one of those, or a dropped
// one, is expanded: it gets the ground that it used to copy as its own, and keeps its factor and
// offset. Later copies in the chain can stay as they are, since what they copy hasn't changed. A
// dropped section keeps its place here, and is left out when the cards are written.
pub fn Reach.revised(self, fates: [Fate]) -> Reach {
  require fates.size == @shapes.size

  // A section that wasn't resurveyed keeps exactly its shape, and one that was has the new one.
  claim result.shapes.size == @shapes.size
  claim every at, shape in @shapes { result.shapes[at] == fates[at].shape(shape) }

  // Nothing is restated unless it, or the section just before it, was resurveyed or dropped.
  claim every at, section in @sections {
    if fates[at] is :kept and (at == 0 or fates[at - 1] is :kept) { result.sections[at] == section }
  }

  var sections = copy @sections, shapes = copy @shapes
  for at, section in @sections {
    if fates[at] is :resurveyed(new_ground) {
      sections[at] = Section { source: :own(new_ground) }
      shapes[at] = new_ground
    } else if at > 0 and fates[at - 1] is not :kept {
      original = section.unadjusted(@shapes[at - 1]) else panic("every section has a shape")
      sections[at].source = :own(original)
    }
  }

  Reach { sections, shapes }
}
