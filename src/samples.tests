// The example list, which the tests share.
import ./places { Place }

pub const list_file: [u8] = embed "../example/places.csv"

pub fn sample_places() -> List<Place> { places.load(list_file) }
