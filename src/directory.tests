import system { FakeDisk }
import ./page_folder
import ./store { Store }

with Fs, Disk, FileInfo, FileControl = FakeDisk.new()

// Each of these picks a layer, a column or a row.
type Pick = first | second | seventeenth | last
data Save { layer: Pick, column: Pick, row: Pick, form: Form, byte: u8 }

fn Pick.among(self, count: Int) -> Int { min([0, 1, 16, count - 1][Int(self)], count - 1) }

fn Save.coded(self) -> Coded {
  size = [0, 0, Int(@byte) + 1, 8192][Int(@form)]
  Coded { form: @form, bytes: List.filled(size, @byte) }
}

test "a page of any size keeps its tiles apart" (layout: Layout, saves: List<Save>) {
  page_folder.create("page", layout)
  var space = Space.new(Store.open_to_edit("page"), 1 << 20), model = Map<Spot, Coded>()
  for each_save in saves {
    spot = Spot {
      layer: each_save.layer.among(layout.layers) + 1,
      column: each_save.column.among(layout.columns()),
      row: each_save.row.among(layout.rows()),
    }

    expect load(edit space, spot) == (model.get(spot) else Coded { form: :blank })
    save(edit space, spot, each_save.coded())
    model[spot] = each_save.coded()
  }

  for spot, coded in model { expect load(edit space, spot) == coded }
  expect census(edit space) == Census {
    blank: layout.layers * layout.columns() * layout.rows()
      - model.count((_, coded) => coded.form != :blank),
    solid: model.count((_, coded) => coded.form == :solid),
    runs: model.count((_, coded) => coded.form == :runs),
    raw: model.count((_, coded) => coded.form == :raw),
    bytes: model.values().sum(coded => coded.bytes.size),
  }
}

test "the largest page's last tile has a number" {
  layout = Layout { width: 2_147_483_647, height: 2_147_483_647, layers: 65_535 }
  expect depth(layout) == 8
  expect depth(Layout { width: 1, height: 1, layers: 1 }) == 1
}
