// Random workloads, through the command.
import server/scenarios
import ../main { run_bench }
import ../testing/model_report { model_report }
import ../testing/plan { random_plan, random_priced_plan }

test "the printed report agrees with the model" (seed: u32, chosen: [Bool; 3]) with scenarios {
  plan = if each(false, true) { random_priced_plan(seed) } else { random_plan(seed) }
  all: List<Str> = ["eager", "lazy", "adaptive"]
  var named = List<Str>()
  for index, name in all {
    if chosen[index] { named.push(name) }
  }

  arguments = named.reversed().map(name => "-p {name}").join(" ")
  output = run_bench(arguments, plan.source())
  expect output.exit_code == 0 and output.stderr == ""
  expect output.stdout.split('\n').map(line => line.words().list().join(" ")).join("\n")
    == model_report(plan, if named.is_empty() { all } else { named })
}

test "prices and limits only add to the end of the report" (seed: u32) with scenarios {
  plain = run_bench("", random_plan(seed).source())
  priced = run_bench("", random_priced_plan(seed).source())
  expect plain.exit_code == 0 and priced.exit_code == 0

  // The first four sections are the introduction and the three tables of bytes.
  sections = priced.stdout.split_text("\n\n").map(section => section.trim_end() + "\n")
  expect sections[..4].join("\n") == plain.stdout
}
