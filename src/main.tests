// The command itself: where it reads from, its options and its exit codes. These tests run the real
// main on a simulated machine, as do those in cases/, which has a file for each other subject.
import server/scenarios { CommandResult, run_command }

// Ann writes vec, Bo takes it over, and Ann changes it again and moves with it still on core 0.
const sample = """
  cores 2
  quantum 50
  habit 1 of 2
  bank vec 4 x 128
  bank tile 2 x 4000
  task ann on 0
    write vec 0 0x2a
    yield
    write vec 1-2
    move 1
    read vec all
  end
  task bo on 0
    repeat 2
      read vec 0  # zeros
      work 5
    end
  end
  """

fn with_tool(scene: fn()) {
  scenarios.run(main, autostart: false, files: [("sample", sample)], scene)
}

// This is how the tests in cases/ reach main, which is private.
pub fn run_bench(arguments: Str, input: Str, files: [(Str, [u8])] = []) -> CommandResult {
  var result = CommandResult {}
  scenarios.run(main, autostart: false, files: files, () => {
    result = run_command(arguments, input: input)
  })

  result
}

test "the whole report is as worked out by hand, from a file or standard input" with scenarios {
  expected = """
    Ran 2 tasks on 2 cores, with 4 switches and 1 move.
    Checked 3 reads under each policy, and found no wrong value.
    Sizes are in bytes. Without packing, each task's memory would be 1,064.

    policy    moved/switch  moved  saved  restored  zeroed  traps  fetches  memory
    eager             64.0    256    128       128   4,128      0        0      64
    lazy              64.0    256    128       128     128      4        1      64
    adaptive          64.0    256    128       128     128      2        1      64

    bank  policy    moved  saved  restored  zeroed  traps  fetches  memory
    vec   eager       256    128       128     128      0        0      64
    vec   lazy        256    128       128     128      4        1      64
    vec   adaptive    256    128       128     128      2        1      64
    tile  eager         0      0         0   4,000      0        0       0
    tile  lazy          0      0         0       0      0        0       0
    tile  adaptive      0      0         0       0      0        0       0

    task  policy    moved  saved  restored  zeroed  traps  fetches  memory
    ann   eager       256    128       128   3,064      0        0      64
    ann   lazy        256    128       128      64      3        1      64
    ann   adaptive    256    128       128      64      1        1      64
    bo    eager         0      0         0   1,064      0        0       0
    bo    lazy          0      0         0      64      1        0       0
    bo    adaptive      0      0         0      64      1        0       0

    """

  with_tool(() => {
    expect run_command("sample") == CommandResult { stdout: expected }
    expect run_command("", input: sample) == CommandResult { stdout: expected }
    expect run_command("-", input: sample) == CommandResult { stdout: expected }
  })
}

test "--policy chooses the policies" with scenarios {
  with_tool(() => {
    output = run_command("sample -p adaptive --policy lazy").stdout
    expect output.count("eager") == 0
      and output.count("lazy") == 5
      and output.count("adaptive") == 5
    expect run_command("sample --policy idle").exit_code == 2
  })
}

test "a missing file is refused with the reason" with scenarios {
  expect run_bench("x", input: "")
    == CommandResult { exit_code: 2, stderr: "regbench: \"x\": no such file or folder\n" }
}

test "a wrong value is reported by name" {
  wrong = WrongValue { task: 1, core: 0, bank: 0, register: 3 }
  expect describe(wrong, :lazy, parser.parse(sample))
    == "lazy: task bo read a wrong value from vec 3 on core 0"
}

// Like a real run, this only blames a bank that exists. `stet test --for` may have removed it.
fn run_with_faulty_lazy(workload: Workload, policy: Policy) -> FinishedRun {
  if policy is :lazy and workload.banks.size > 1 {
    fail WrongValue { task: 0, core: 1, bank: 1, register: 0 }
  }

  scheduler.run(workload, policy)
}

test "a wrong value under one policy exits with 1, and nothing is reported" with scenarios {
  scenarios.run(() => command(run_with_faulty_lazy), autostart: false, () => {
    stderr = "regbench: lazy: task ann read a wrong value from tile 0 on core 1\n"
    expect run_command("", input: sample) == CommandResult { exit_code: 1, stderr }
    expect run_command("-p eager", input: sample).exit_code == 0
  })
}
