// Recognizes some designs among the shapes of an atlas. A design that turns up there, or whose
// image does, has that same atlas, and only its farthest shape is left to find.
import ./batch { Batch }
import ./mask
import ./mirror { Mirror }
import ./shape_set { ShapeSet }
import ./wavefront { Wavefront }

// `shape` is the number that the wavefront gave it.
pub data Sighting { design: Size, shape: Size, distance: Size }

pub type Kin {
  images: ShapeSet,
  // The design that each image is of.
  designs: List<u32> = [],
  scratch: Batch,
  pub sightings: List<Sighting> = [],
}

// Looks out for the `wanted` ones of some standard designs, which are in order of their families.
pub fn Kin.new(mirror: Mirror, designs: [u64], families: [u32], wanted: fn(Size) -> Bool) -> Kin {
  width = designs.size / families.size
  var kin = Kin { images: ShapeSet.new(width), scratch: Batch.new(width) }
  var image = mask.empty(width), family: u32? = none, likenesses = List<Size>()
  for design in 0..families.size {
    if not wanted(design) { continue }
    bonds = designs.chunk(design, width)
    if replace(edit family, families[design]) != families[design] {
      likenesses = mirror.likenesses_within_family(bonds)
    }

    for likeness in likenesses {
      mirror.reflect(likeness, bonds, edit image)
      if kin.images.add(image) == kin.designs.size { kin.designs.push(u32(design)) }
    }
  }

  kin
}

// Notes the designs that are in a wavefront's level.
pub fn Kin.look_at(edit self, wave: Wavefront) {
  edit sightings = @sightings
  @scratch.load_each(wave.shapes.masks(), (first, shapes) => {
    @images.find_all(shapes, (i, image) => {
      shape = wave.shapes.oldest + first + i
      sightings.push(Sighting { design: @designs[image], shape, distance: wave.distance })
    })
  })
}
