// What `export` and `info` print.
import server/scenarios { start_command }
import ../main { output_of, with_page }

test "layers are separate, and info counts the tiles of them all" with scenarios {
  with_page(() => {
    _ = output_of("draw rect 0 0 256 257 --layer 2")
    expect output_of("export 0 0 2 1") == "..\n"
    expect output_of("export 0 0 2 1 --layer 2") == "##\n"
    expect output_of("export 255 0 2 1 --layer 2 --format pbm").starts_with("P4\n2 1\n")
    expect output_of("info") == """
      size: 600 x 300
      layers: 2
      steps: 1
      tiles: 10 blank, 1 solid, 1 run-length, 0 raw
      tile bytes: 3

      """
  })
}

test "an export has ink wherever a listed layer has" with scenarios {
  with_page(() => {
    _ = output_of("draw rect 253 0 3 1")
    _ = output_of("draw rect 255 0 3 2 --layer 2")
    layers = each("1,2", "2,1", "2,1,2")
    expect output_of("export 252 0 7 2 --layer {layers}") == ".#####.\n...###.\n"
    expect output_of("export 252 0 7 2 --layer {layers} --format pbm").bytes
      == concat(["P4\n7 2\n", [0x7c, 0x1c]])
  })
}

test "a reader that goes away ends an export with 141" with scenarios {
  with_page(() => {
    process = start_command("page export 0 0 600 300")
    process.close_output()
    expect process.wait_for_exit(1m) == 141
  })
}
