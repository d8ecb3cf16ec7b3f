// A list of layers on the command line, such as 1,3.
import ./geometry { Layer }

pub data LayerList { layers: List<Layer> } where not layers.is_empty()

pub LayerList is Shown {
  fn text(self) -> Text { @layers.map(layer => "{layer}").join(",") }
}

pub LayerList is FromText {
  misfit = "must be numbers from 1 to 65535, with commas between them"

  // Repeats are dropped, so that they cost no time.
  fn read(text: Str) -> LayerList? {
    var layers = List<Layer>()
    for item in text.split(',') { layers.push(try Layer.of(try item.to_int())) }
    layers.sort()
    layers.dedup()
    LayerList { layers }
  }
}

expect LayerList.read("3,65535,1,3") == LayerList { layers: [1, 3, 65_535] }

test "each item has to be a layer's number" {
  expect LayerList.read(
    each("", ",", "1,", ",1", "1,,2", "0", "1,65536", "1,-2", "1, 2", "1-3", "a")
  ) is none
}
