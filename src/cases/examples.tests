// The workloads in examples/, and what README.md shows of them.
import server/scenarios
import ../main { run_bench }

const readme: [u8] = embed "../../README.md"
const first: [u8] = embed "../../examples/first.bench"
const media: [u8] = embed "../../examples/media.bench"
const media_prices: [u8] = embed "../../examples/media.prices"

// The text as README.md sets it off.
fn indented(text: Str) -> Text {
  text.lines().map(line => if line.is_empty() { "\n" } else { "    {line}\n" }).join("")
}

test "README.md's first workload prints just what it shows" with scenarios {
  output = run_bench("first.bench", "", files: [("first.bench", first)])
  expect output.exit_code == 0 and output.stdout.starts_with("Ran 2 tasks")
  expect readme.contains(":\n\n{indented(output.stdout)}\n")
  expect readme.contains(".\n\n{indented(first.utf8_lossy())}\n")
}

test "the example workload shows each policy's trade" with scenarios {
  expect run_bench("", media.utf8_lossy()).stdout.contains("""
    eager           4677.1  18,362,368  7,093,248  11,269,120  29,435,648      0        0  14,464
    lazy            1981.8   7,780,352  2,869,248   4,911,104      14,464  2,403      200   6,144
    adaptive        1982.8   7,784,448  2,869,248   4,915,200      14,464      8        1   6,144
    """)
}

test "the example prices make the cheapest policy late" with scenarios {
  output = run_bench("", media.utf8_lossy() + media_prices.utf8_lossy()).stdout
  expect output.ends_with("\nBest policy: eager.\n") and output.contains("""
    eager             220.7    866,350    866,350          0    449     0
    lazy              453.8  1,781,629          0  1,781,629  3,124   999
    adaptive           83.1    326,321    319,520      6,801  3,060     1
    """)
}
