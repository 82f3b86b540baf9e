// A simulated handheld, which provides all of the driver's ports, for demos and tests. It panics
// if it's sent expired or damaged orbit data, or anything at all while the receiver is off, and if
// the receiver uses data that has expired since it was sent.

pub module

import random
import ./hardware { NestMemory, NestPage, OrbitMemory, Receiver, Slot, Uptime, nest_page_count }
import ./simulated/chip { Chip }
import ./simulated/sky

pub type Cover = sky.Cover
pub type Place = chip.Place

pub const idle_microamps = 400
pub const receiver_microamps = 25_000

const tortuguero = Place { latitude: 105_432_000, longitude: -835_024_000 }
const dusk = Moment.from_seconds(1_815_609_600)

pub type Handheld {
  pub place: Place = tortuguero,
  pub cover: Cover = :open,
  pub pages: [[u8; 64]; 32] = [[0xff; 64]; 32],
  pub nest_pages: [[u8; 64]; nest_page_count] = [[0xff; 64]; nest_page_count],

  // Faults
  pub clock_error_ppm: Int = 0,
  pub byte_error_rate: F64 = 0.0,
  pub command_loss_rate: F64 = 0.0,
  pub torn_write_rate: F64 = 0.0,  // This is for both memories.
  pub stuck_nest_page: NestPage? = none,
  pub drops_nest_writes: Bool = false,
  pub unreadable_nest_pages: List<NestPage> = [],  // These give bad reads, but take writes.
  pub loose_nest_pages: List<NestPage> = [],       // These give bad reads, and take no writes.
  pub nest_writes_until_loose: Size? = none,       // Every page is loose while this is 0.
  pub are_orbits_unreadable: Bool = false,
  pub bad_read: [u8; 64] = [0xff; 64],

  pub readonly time: Moment = dusk,
  pub readonly powered_time: Duration = 0s,
  pub readonly power_ups: Int = 0,  // How often the receiver has been turned on.
  pub readonly nest_bytes_written: Int = 0,
  bytes_until_cut: Size? = none,
  booted: Moment = dusk,
  microamp_micros: Int,
  chip: Chip? = none,
  line: List<u8> = [],  // Like a real serial buffer, this outlasts the receiver's power.
  rng: random.Rng,
}

// The charge is in microamp-seconds.
pub fn Handheld.new(charge: Int, seed: Int = 0) -> Handheld {
  Handheld { microamp_micros: charge * 1_000_000, rng: random.new(seed) }
}

pub fn Handheld.uptime(self) -> Uptime {
  elapsed = @time - @booted
  elapsed + elapsed.ms() * @clock_error_ppm / 1000 * 1us
}

// This goes below 0 if the battery would have run out.
pub fn Handheld.charge(self) -> Int { @microamp_micros.floor_div(1_000_000) }

pub fn Handheld.set_charge(edit self, charge: Int) { @microamp_micros = charge * 1_000_000 }

pub fn Handheld.is_powered(self) -> Bool { @chip is not none }

pub fn Handheld.sleep_until(edit self, uptime: Uptime) {
  while @uptime() < uptime {
    wanted = @time + (uptime - @uptime())
    if @chip?.next_tick() is some(tick) and tick <= wanted {
      @drain_until(tick)
      @run_receiver()
    } else {
      @drain_until(wanted)
    }
  }
}

// Has the power fail once this many more bytes have been written to the nest memory, which may be
// in the middle of a page. The simulator can't stop the program there, so neither memory takes
// another byte. Ignore what the driver says after that, and call `lose_power`.
pub fn Handheld.cut_power_after(edit self, bytes: Size) { @bytes_until_cut = bytes }

pub fn Handheld.is_power_cut(self) -> Bool { @bytes_until_cut == 0 }

// Takes the battery out for a while. The uptime starts again, and the program needs a new driver.
pub fn Handheld.lose_power(edit self, outage: Duration) {
  @chip = none
  @line.clear()
  @bytes_until_cut = none
  @time += outage
  @booted = @time
}

fn Handheld.drain_until(edit self, time: Moment) {
  elapsed = time - @time
  @time = time
  @microamp_micros -= idle_microamps * elapsed.micros()
  if @is_powered() {
    @microamp_micros -= receiver_microamps * elapsed.micros()
    @powered_time += elapsed
  }
}

fn Handheld.run_receiver(edit self) {
  edit receiver = @chip else return
  for byte in receiver.tick(@place, @cover, edit @rng) {
    if not @rng.chance(@byte_error_rate) {
      @line.push(byte)
    } else if @rng.chance(0.5) {  // The other half are lost.
      @line.push(u8(@rng.below(256)))
    }
  }
}

pub Handheld is Receiver {
  fn set_power(edit self, is_on: Bool) {
    if is_on and @is_powered() { panic("the receiver was turned on twice") }
    if is_on { @power_ups += 1 }
    @chip = if is_on { Chip.new(@time, @place) } else { none }
  }

  fn write(edit self, frame: [u8]) {
    edit receiver = @chip else panic("the receiver was sent a frame while it was off")
    if not @rng.chance(@command_loss_rate) { receiver.accept(frame, @time) }
  }

  fn read(edit self, edit buffer: [u8]) -> Size {
    count = min(buffer.size, @line.size)
    buffer[..count].copy_from(@line[..count])
    @line.remove_range(0, count)
    count
  }
}

pub Handheld is OrbitMemory {
  fn read_page(self, slot: Slot) -> [u8; 64] {
    if @are_orbits_unreadable { @bad_read } else { @pages[slot] }
  }

  fn write_page(edit self, slot: Slot, page: [u8; 64]) {
    size = @size_of_write()
    if not @is_power_cut() { @pages[slot][..size].copy_from(page[..size]) }
  }
}

pub Handheld is NestMemory {
  fn read_nest_page(self, page: NestPage) -> [u8; 64] {
    if @is_loose(page) or @unreadable_nest_pages.has(page) { @bad_read } else { @nest_pages[page] }
  }

  fn write_nest_page(edit self, page: NestPage, bytes: [u8; 64]) {
    if @drops_nest_writes or @stuck_nest_page == page or @is_loose(page) { return }
    if @nest_writes_until_loose is some(left) { @nest_writes_until_loose = left - 1 }

    var size = @size_of_write()
    if @bytes_until_cut is some(left) {
      size = min(size, left)
      @bytes_until_cut = left - size
    }

    @nest_pages[page][..size].copy_from(bytes[..size])
    @nest_bytes_written += size
  }
}

fn Handheld.is_loose(self, page: NestPage) -> Bool {
  @nest_writes_until_loose == 0 or @loose_nest_pages.has(page)
}

fn Handheld.size_of_write(edit self) -> Size {
  if @rng.chance(@torn_write_rate) { @rng.below(64) } else { 64 }
}
