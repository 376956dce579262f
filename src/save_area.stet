// The memory where one task's banks are kept while they're off the processor.
//
// The area is packed. A bank gets its room at the end when it's first saved, so a bank that's never
// saved takes none, and nothing has to be shifted to make way. When a bank is released, those after
// it close the gap.

type Slot { size: Size, offset: Size? = none, saves: Int = 0 }

pub type SaveArea {
  bytes: List<u8>,
  slots: List<Slot>,
  pub readonly peak: Size,  // the most room that it has taken at once
}
  // Each saved bank lies inside the area, and no two overlap.
  claim every slot in @slots {
    if slot.offset is some(at) { at + slot.size <= @bytes.size }
  }
  claim every a in 0..@slots.size {
    every b in 0..@slots.size { a == b or are_apart(@slots[a], @slots[b]) }
  }
  // The area has room for the banks that it holds, and for nothing else.
  claim every slot in @slots { slot.saves >= Int(slot.offset is not none) }
  claim @bytes.size == @slots.sum(slot => if slot.offset is none { 0 } else { slot.size })

  claim every method { @peak == max(old @peak, @bytes.size) }

  // The peak is enough for any bank that was ever saved, and has no room for one that wasn't.
  claim @bytes.size <= @peak and every slot in @slots { slot.saves == 0 or slot.size <= @peak }
  claim @peak <= @slots.sum(slot => if slot.saves > 0 { slot.size } else { 0 })

spec fn are_apart(a: Slot, b: Slot) -> Bool {
  a_at = a.offset else return true
  b_at = b.offset else return true
  a_at + a.size <= b_at or b_at + b.size <= a_at
}

pub spec fn SaveArea.bank_count(self) -> Int { @slots.size }
pub spec fn SaveArea.bank_size(self, bank: Int) -> Int { @slots[bank].size }
pub spec fn SaveArea.save_count(self, bank: Int) -> Int { @slots[bank].saves }

// A byte of a bank as it was last saved, or 0 if the area doesn't hold it.
pub spec fn SaveArea.byte(self, bank: Int, at: Int) -> u8 {
  if @slots[bank].offset is some(offset) { @bytes[offset + at] } else { 0 }
}

pub fn SaveArea.new(bank_sizes: [Size]) -> SaveArea {
  claim result.bank_count() == bank_sizes.size and result.peak == 0
  claim every bank, size in bank_sizes {
    result.bank_size(bank) == size
      and result.saves(bank) == 0
      and not result.holds(bank)
      and every at in 0..size { result.byte(bank, at) == 0 }
  }

  SaveArea { bytes: [], slots: bank_sizes.map(size => Slot { size }), peak: 0 }
}

pub fn SaveArea.size_in_bytes(self) -> Size {
  claim result == range_list(0, @bank_count()).sum(b => if @holds(b) { @bank_size(b) } else { 0 })

  @bytes.size
}

// How many times the bank has been stored here.
pub fn SaveArea.saves(self, bank: Int) -> Int { @slots[bank].saves }

// Whether the bank has been stored here, and not released since.
pub fn SaveArea.holds(self, bank: Int) -> Bool { @slots[bank].offset is not none }

pub fn SaveArea.store(edit self, bank: Size, registers: [u8]) {
  proved require bank < @bank_count() and registers.size == @bank_size(bank)
  claim @bank_count() == (old self).bank_count()
  claim every b in 0..@bank_count() {
    @bank_size(b) == (old self).bank_size(b)
      and @saves(b) == (old self).saves(b) + Int(b == bank)
      and @holds(b) == (b == bank or (old self).holds(b))
  }

  claim every b in 0..@bank_count() {
    every at in 0..@bank_size(b) {
      @byte(b, at) == if b == bank { registers[at] } else { (old self).byte(b, at) }
    }
  }

  edit slot = @slots[bank]
  slot.saves += 1
  if slot.offset is some(at) {
    @bytes[at..at + slot.size].copy_from(registers)
  } else {
    slot.offset = @bytes.size
    @bytes.extend(registers)
    @peak = max(@peak, @bytes.size)
  }
}

// Drops the bank's bytes and gives up their room. Its saves stay counted.
pub fn SaveArea.release(edit self, bank: Size) {
  proved require bank < @bank_count()
  claim @bank_count() == (old self).bank_count()
  claim every b in 0..@bank_count() {
    @bank_size(b) == (old self).bank_size(b)
      and @saves(b) == (old self).saves(b)
      and @holds(b) == (b != bank and (old self).holds(b))
  }

  claim every b in 0..@bank_count() {
    every at in 0..@bank_size(b) {
      @byte(b, at) == if b == bank { 0 } else { (old self).byte(b, at) }
    }
  }

  gap = @slots[bank].offset.take() else return
  size = @slots[bank].size
  @bytes.remove_range(gap, gap + size)
  for edit slot in @slots {
    if slot.offset is some(at) and at >= gap + size { slot.offset = at - size }
  }
}

// Releases every bank, and frees the bytes. The saves and the peak stay counted.
pub fn SaveArea.release_all(edit self) {
  claim @bank_count() == (old self).bank_count() and @size_in_bytes() == 0
  claim every b in 0..@bank_count() {
    @bank_size(b) == (old self).bank_size(b) and @saves(b) == (old self).saves(b) and not @holds(b)
  }

  @bytes = []
  for edit slot in @slots { slot.offset = none }
}

// Copies the saved bank into the registers. If there's none, zeroes them and returns false.
pub fn SaveArea.restore(self, bank: Size, edit registers: [u8]) -> Bool {
  proved require bank < @bank_count() and registers.size == @bank_size(bank)
  claim every at in 0..registers.size { registers[at] == @byte(bank, at) }
  claim result == @holds(bank)

  at = @slots[bank].offset else {
    registers.fill(0)
    return false
  }

  registers.copy_from(@bytes[at..at + registers.size])
  true
}
