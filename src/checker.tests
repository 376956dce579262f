import ./testing/fixtures { kernel_for, workload_of }

const both_registers = Span { bank: 0, start: 0, end: 20 }

fn x87() -> Workload { workload_of("bank x87 2 x 80;task a;end") }

fn new_checker() -> Checker { Checker.new(x87()) }

fn new_kernel() -> Kernel {
  var kernel = kernel_for(x87(), :lazy)
  kernel.switch_in(0, 0)
  kernel
}

test "a value fills each lane of each register" {
  var checker = new_checker(), kernel = new_kernel()
  checker.write(edit kernel, 0, 0, both_registers, 0x030201)
  register: List<u8> = [1, 2, 3, 0, 0, 0, 0, 0, 1, 2]
  expect kernel.machine.read(0, 0) == register + register
  expect checker.read(edit kernel, 0, 0, both_registers) succeeds
}

test "one byte that the task didn't write is caught, wherever it is" {
  var checker = new_checker(), kernel = new_kernel()
  if each(false, true) { checker.write(edit kernel, 0, 0, both_registers, 5) }
  at = each(0..20)
  kernel.write(0, 0, 0, at, [99])
  wrong = WrongValue { task: 0, core: 0, bank: 0, register: at / 10 }
  var caught: WrongValue? = none
  checker.read(edit kernel, 0, 0, both_registers) catch e { caught = e }
  expect caught == wrong
}

test "a made-up value always changes an 8-bit register" {
  workload = workload_of("bank flags 1 x 8;task a;end")
  var checker = Checker.new(workload), kernel = kernel_for(workload, :eager)
  for _ in 0..2000 {
    kernel.switch_in(0, 0)
    checker.write(edit kernel, 0, 0, Span { bank: 0, start: 0, end: 1 }, none)
    kernel.switch_out(0, 0, waiter: 0)
  }

  expect kernel.machine.saves(0, 0) == 2000
}

test "a value that outlives its release is caught" {
  var checker = new_checker(), kernel = new_kernel()
  checker.write(edit kernel, 0, 0, both_registers, 5)
  checker.release(edit kernel, 0, 0, 0)
  expect checker.read(edit kernel, 0, 0, both_registers) succeeds
  kernel.write(0, 0, 0, 0, [5])
  expect checker.read(edit kernel, 0, 0, both_registers) fails WrongValue { register: 0, .. }
}
