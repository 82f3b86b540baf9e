// A board whose serial line carries just what a test puts on it.

import /hardware { NestMemory, NestPage, OrbitMemory, Receiver, Slot }

pub shared type Board {
  pub waiting: List<u8> = [],
  pub bytes_per_read: Size = 4096,
  pub is_babbling: Bool = false,
  pub pages: [[u8; 64]; 32] = [[0; 64]; 32],
  pub nest_pages: [[u8; 64]; 256] = [[0; 64]; 256],
}

pub Board is Receiver {
  fn set_power(self, _is_on: Bool) {}
  fn write(self, _frame: [u8]) {}

  fn read(edit self, edit buffer: [u8]) -> Size {
    if @is_babbling { @waiting.extend([0xa5, 0x12, 0xa5, 0x10]) }

    count = min(min(buffer.size, @bytes_per_read), @waiting.size)
    buffer[..count].copy_from(@waiting[..count])
    @waiting.remove_range(0, count)
    count
  }
}

pub Board is OrbitMemory {
  fn read_page(self, slot: Slot) -> [u8; 64] { @pages[slot] }
  fn write_page(edit self, slot: Slot, page: [u8; 64]) { @pages[slot] = page }
}

pub Board is NestMemory {
  fn read_nest_page(self, page: NestPage) -> [u8; 64] { @nest_pages[page] }
  fn write_nest_page(edit self, page: NestPage, bytes: [u8; 64]) { @nest_pages[page] = bytes }
}
