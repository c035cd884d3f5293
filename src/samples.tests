// Lines for tests to start from.
import ./line { Image, Line }
import ./stages { Limits, Place }

// Each of outlining and retouching has two ordinary places and a spare one.
pub const small = Limits { outlining: 3, retouching: 3, inspection: 2, spare: 1 }

pub fn line_with(places: [Place], limits: Limits = small) -> Line {
  images = List.filled_by(places.size, index => {
    Image { order: "acme", number: index + 1, photo: "{index + 1}.jpg", place: places[index] }
  })

  Line.of(limits, images) else panic("the test's images don't fit")
}
