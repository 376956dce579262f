import ./testing/fixtures { kernel_for, workload_of }

const ann = 0
const bo = 1
const vec = 0

fn kernel_with(policy: Policy) -> Kernel {
  kernel_for(workload_of("cores 2;bank vec 1 x 8;task ann;end;task bo;end"), policy)
}

// Switches the task in, has it write the value if there is one, and switches it out.
fn Kernel.stint(edit self, core: Core, task: Task, value: u8?) {
  @switch_in(core, task)
  if value is some(byte) { @write(core, task, vec, 0, [byte]) }
  @switch_out(core, task, waiter: task)
}

// Ann's saves, restores, traps and fetches.
fn Kernel.costs(self) -> (Int, Int, Int, Int) {
  loads = @machine.loads(ann, vec)
  (@machine.saves(ann, vec), loads.restores, @traps(ann, vec), loads.fetches)
}

fn sole_user(policy: Policy) -> (Int, Int, Int, Int) {
  var kernel = kernel_with(policy)
  for round in 1..=5 {
    kernel.stint(0, ann, u8(round))
    kernel.stint(0, bo, none)
  }

  kernel.costs()
}

test sole_user {
  :eager    => (5, 4, 0, 0)
  :lazy     => (0, 0, 1, 0)
  :adaptive => (0, 0, 1, 0)
}

fn rivals(policy: Policy) -> (Int, Int, Int, Int) {
  var kernel = kernel_with(policy)
  for round in 1..=5 {
    kernel.stint(0, ann, u8(round))
    kernel.stint(0, bo, 99)
  }

  kernel.costs()
}

test rivals {
  :eager    => (5, 4, 0, 0)
  :lazy     => (5, 4, 5, 0)
  :adaptive => (5, 4, 2, 0)
}

fn wanderer(policy: Policy) -> (Int, Int, Int, Int) {
  var kernel = kernel_with(policy)
  for round in 1..=5 { kernel.stint(round % 2, ann, u8(round)) }
  kernel.costs()
}

test wanderer {
  :eager    => (5, 4, 0, 0)
  :lazy     => (4, 4, 5, 4)
  :adaptive => (5, 4, 2, 2)
}

test "a task reads its own values on any core" {
  var kernel = kernel_with(each(Policy.all))
  kernel.stint(0, ann, 7)
  kernel.stint(each(0, 1), bo, each(none, some(u8(8))))
  core = each(0, 1)
  kernel.switch_in(core, ann)
  var seen = [u8(0)]
  kernel.read(core, ann, vec, 0, edit seen)
  expect seen == [7]
}

test "a release neither counts as a use, nor forgets the earlier ones" {
  (releases, is_loaded_early) = each((1, true), (2, false))
  var kernel = kernel_with(:adaptive)
  for _ in 0..2 { kernel.stint(0, ann, 7) }
  for _ in 0..releases {
    kernel.switch_in(0, ann)
    kernel.release(0, ann, vec)
    kernel.switch_out(0, ann, waiter: ann)
  }

  kernel.stint(0, bo, 99)
  kernel.switch_in(0, ann)
  expect kernel.machine.is_loaded(0, ann, vec) == is_loaded_early
}

test "a task's exit empties its save area, and leaves its memory as it was" {
  var kernel = kernel_with(each(Policy.all))
  kernel.stint(0, ann, 7)
  kernel.stint(0, bo, 99)
  kernel.switch_in(each(0, 1), ann)
  kernel.exit(ann)
  expect kernel.machine.area_size(ann) == 0 and kernel.machine.memory(ann) == 1
}
