import ./cost { Cost }
import ./memory
import ./parser
import ./testing/fixtures { workload_of }
import ./testing/plan { random_plan }
import ./workload { Script }

// The switches, moves and reads.
fn counts(source: Str) -> (Int, Int, Int) {
  finished = run(workload_of(source), :lazy)
  (finished.switches, finished.moves, finished.reads)
}

test "a task that's alone is only switched in once" {
  expect counts("quantum 2;task a;work 9;yield;move 0;end") == (1, 0, 0)
}

test "work is split among turns" {
  expect counts("quantum 2;task a;work 5;end;task b;work 5;end") == (6, 0, 0)
}

test "a release takes one tick, and doesn't end the turn" {
  (releases, switches) = each((1, 2), (2, 3))
  expect counts("quantum 2;bank v 1 x 8;task a;repeat {releases};release v;end;end;task b;end")
    == (switches, 0, 0)
}

test "a move wakes an idle core" {
  expect counts("cores 3;task a;move 2;move 1;move 2;end") == (4, 3, 0)
}

test "repeats nest" {
  expect counts("bank v 1 x 8;task a;repeat 3;read v 0;repeat 4;read v 0;end;end;end") == (1, 0, 15)
}

test "the longest work doesn't overflow the clock" {
  most = Int.max_value()
  expect counts("quantum {most};task a;repeat 3;work {most};end;end") == (1, 0, 0)
}

// Task a's move takes tick 2, by when b has begun the turn in which it exits.
test "a move takes a tick, whether it's to a higher core or a lower" {
  (from, to) = each((0, 1), (1, 0))
  expect counts("cores 2;quantum 2;task a on {from};work 2;move {to};end;task b on {to};work 3;end")
    == (3, 1, 0)
}

// Task b exits in tick 2, so it has gone when a arrives.
test "three moves take three ticks" {
  expect counts("cores 4;quantum 1;task a;move 1;move 2;move 3;end;task b on 3;work 2;end")
    == (5, 3, 0)
}

// Only the first task moves here, since the lower core's would be first if two arrived at once.
test "numbering the cores backward changes no count" (seed: u32) {
  var forward = parser.parse(random_plan(seed).source())
  for edit script in forward.tasks[1..] {
    script.code = script.code.map(step => if step is :move_to(_) { :yield_core } else { step })
  }

  highest = forward.cores - 1
  var backward = copy forward
  for edit script in backward.tasks {
    script.first_core = highest - script.first_core
    for edit step in script.code {
      if step is :move_to(core) { step = :move_to(highest - core) }
    }
  }

  a = run(forward, :eager)
  b = run(backward, :eager)
  expect a.switches == b.switches and Cost.of_run(a.kernel) == Cost.of_run(b.kernel)
  expect memory.of_run(a.kernel.machine) == memory.of_run(b.kernel.machine)
}

test "a trillion ticks of work with nobody waiting are quick" {
  expect counts("task a;work 1000000000000;end") == (1, 0, 0)
}

// Each core gets a task that outlasts all the others, and is preempted whenever one moves there.
test "work that nobody waits for takes no time and changes no cost" (seed: u32) {
  plan = random_plan(seed)
  runs = [1_000_000_000, Int.max_value()].map(ticks => {
    var source = plan.source()
    for core in 0..plan.cores { source.add("task long{core} on {core}\nwork {ticks}\nend\n") }
    run(parser.parse(source), :eager)
  })

  expect runs[0].switches == runs[1].switches
  expect Cost.of_run(runs[0].kernel) == Cost.of_run(runs[1].kernel)
  expect memory.of_run(runs[0].kernel.machine) == memory.of_run(runs[1].kernel.machine)
}

// Task b's turns end at each multiple of 100, and a only preempts it by arriving before its last.
fn switches_if_a_moves_at(tick: Int) -> Int {
  counts("cores 2;task a;work {tick};move 1;end;task b;work 1000000000050;end").0
}

test switches_if_a_moves_at {
  1                 => 4
  999_999_999_999   => 4
  1_000_000_000_000 => 3
}

// Now and then, the value that task a makes up is the 7 that it writes next.
fn saved_for_a(also_in_b: Str) -> Int {
  source = "bank p 1 x 8;bank q 1 x 64;"
    + "task a;repeat 10000;write p 0 1;write p 0;yield;write p 0 7;yield;end;end;"
    + "task b;repeat 20000;read p 0;{also_in_b};yield;end;end"
  Cost.of_task(run(workload_of(source), :lazy).kernel, 0).bytes_saved
}

test "another task's writes don't change a task's saves" {
  expect saved_for_a("write q 0") == saved_for_a("")
}

// The whole bank as it is after each of the task's writes.
fn values_written(workload: Workload, policy: Policy, task: Task) -> List<List<u8>> {
  var scheduler = Scheduler.new(workload, policy), values = List<List<u8>>()
  while scheduler.agenda.first() is some(now) {
    next = scheduler.tasks[task].next
    scheduler.step(now, workload)
    if scheduler.tasks[task].next == next + 1
        and workload.tasks[task].code[next] is :write(span, _) {
      values.push(scheduler.kernel.machine.read(now.core, span.bank))
    }
  }

  values
}

test "a task writes the same values among others as alone, under any name and policy" (seed: u32) {
  together = parser.parse(random_plan(seed).source())
  policy = each(Policy.all)
  for task, script in together.tasks {
    alone = Workload { ..together, tasks: [Script { ..script, name: "alone", first_core: 0 }] }
    expect values_written(together, policy, task) == values_written(alone, :lazy, 0)
  }
}
