// Keeps the pixels of a run of patches in few bytes.
//
// A plane is one byte from each lane of a patch. A patch has three planes for its colors, unless
// they're all the same. Its idle steps and its stops are numbers, and have only as many planes as
// the largest of them needs. So a patch whose lanes all did the same takes no planes at all.
part packing_lemmas

import ./lane_vectors { Lane, Mask, has, lane_count }
import ./rgb { Color, Colors, Plane }
import ./warp { Outcome, Warp }

// One number for each lane, none of which is negative.
pub type Numbers = [Int; lane_count]

const max_planes = 3 + 8 + 8

// This many patches' planes can be counted in a u16.
pub const max_patches = 2048

pub type PackedPixels {
  planes: List<Plane> = [],
  pub readonly most_idle: Int = 0,  // The idle steps of the pixel that has the most.
  pub readonly runaways: Size = 0,
  pub readonly bad_addresses: Size = 0,
}

pub fn PackedPixels.new() -> PackedPixels { PackedPixels {} }

// Says which planes are a patch's. Those for idle steps come first, then stops, and then colors.
pub type Packing {
  first: u16 = 0,
  idle_planes: u8 = 0,
  stop_planes: u8 = 0,
  pub readonly only_color: Color? = none,
}

pub fn Packing.new() -> Packing { Packing {} }

pub fn Packing.has_idle_lanes(self) -> Bool { @idle_planes > 0 }

pub fn Packing.has_stops(self) -> Bool { @stop_planes > 0 }

// Adds the pixels of a warp that has ended, which are those of the given lanes.
pub simd fn PackedPixels.add(edit self, warp: Warp, lanes: Mask) -> Packing {
  proved require any count in 0..max_patches { @has_at_most(count) }
  claim never panics
  claim every count in 0..max_patches {
    if (old self).has_at_most(count) { @has_at_most(count + 1) }
  }

  claim @holds(result, warp, lanes)
  claim @extends(old self)

  var packing = Packing { first: u16(@planes.size) }

  var idle = [0; lane_count], most = 0
  for lane in 0..lane_count {
    idle[lane] = if has(lanes, lane) { warp.issued - warp.steps[lane] } else { 0 }
    most = max(most, idle[lane])
  }

  @most_idle = max(@most_idle, most)
  packing.idle_planes = @add_numbers(idle, most)
  if warp.stopped != 0 { packing.stop_planes = @add_stops(warp) }

  colors = warp.file.colors
  if colors.are_all_the_same() {
    packing.only_color = colors.of(0)
  } else {
    @planes.extend([colors.reds, colors.greens, colors.blues])
  }

  packing
}

// Returns how many planes the numbers took.
inline fn PackedPixels.add_numbers(edit self, numbers: Numbers, most: Int) -> u8 {
  proved require every lane in 0..lane_count { 0 <= numbers[lane] <= most }
  claim result <= 8
    and @planes.size == (old @planes).size + result
    and (old @planes).is_prefix_of(@planes)
  claim every lane in 0..lane_count { spells(@planes[(old @planes).size..], lane, numbers[lane]) }
  claim identical(self, PackedPixels { ..old self, planes: @planes })

  count = u64(most).bit_width().ceil_div(8)
  for byte in 0..count {
    invariant @planes.size == (old @planes).size + byte and (old @planes).is_prefix_of(@planes)
    invariant every done in 0..byte {
      every lane in 0..lane_count {
        @planes[(old @planes).size + done][lane] == u8.wrap(numbers[lane] >> (8 * done))
      }
    }

    var plane = [u8(0); lane_count]
    for lane in 0..lane_count { plane[lane] = u8.wrap(numbers[lane] >> (8 * byte)) }
    @planes.push(plane)
  }

  u8(count)
}

// A lane's stop is 0 if it finished. Otherwise it has the position, and is odd for a runaway.
fn PackedPixels.add_stops(edit self, warp: Warp) -> u8 {
  proved require @runaways + @bad_addresses <= lane_count * max_patches
  claim never panics
  claim @runaways + @bad_addresses <= old @runaways + old @bad_addresses + lane_count
  claim result <= 8
    and @planes.size == (old @planes).size + result
    and (old @planes).is_prefix_of(@planes)
  claim every lane in 0..lane_count {
    spells(@planes[(old @planes).size..], lane, stop_number(warp.outcome(lane)))
  }

  var stops = [0; lane_count], most = 0
  for lane in 0..lane_count {
    match warp.outcome(lane) {
      :finished(_) => {}
      :runaway(at) => (stops[lane], @runaways) = (2 * at + 1, @runaways + 1)
      :bad_address(at) => (stops[lane], @bad_addresses) = (2 * at + 2, @bad_addresses + 1)
    }

    most = max(most, stops[lane])
  }

  @add_numbers(stops, most)
}

// Gives back the room that was left for more patches.
pub fn PackedPixels.finish(edit self) {
  claim identical(self, old self)

  @planes.shrink_to_fit()
}

pub fn PackedPixels.outcome(self, packing: Packing, lane: Lane) -> Outcome {
  proved require @has_patch(packing)
  claim never panics
  claim every warp: Warp, lanes: Mask {
    if @holds(packing, warp, lanes) { result == warp.outcome(lane) }
  }

  stop = number_in(@planes_of_stops(packing), lane)
  if stop == 0 {
    return :finished(packing.only_color else @colors(packing).of(lane))
  }

  if stop % 2 == 1 { :runaway(stop / 2) } else { :bad_address(stop / 2 - 1) }
}

pub fn PackedPixels.idle(self, packing: Packing, lane: Lane) -> Int {
  proved require @has_patch(packing)
  claim never panics
  claim every warp: Warp, lanes: Mask {
    if @holds(packing, warp, lanes) and has(lanes, lane) {
      result == warp.issued - warp.steps[lane]
    }
  }

  number_in(@planes_of_idle(packing), lane)
}

pub inline fn PackedPixels.idle_of_each(self, packing: Packing) -> Numbers {
  var idle = [0; lane_count]
  for plane in reverse @planes_of_idle(packing) {
    for lane in 0..lane_count { idle[lane] = (idle[lane] << 8) | Int(plane[lane]) }
  }

  idle
}

// Returns what each lane painted, even if it was stopped afterward.
pub inline fn PackedPixels.colors(self, packing: Packing) -> Colors {
  if packing.only_color is some(color) { return Colors.all(color) }

  at = Int(packing.first) + packing.idle_planes + packing.stop_planes
  Colors { reds: @planes[at], greens: @planes[at + 1], blues: @planes[at + 2] }
}

fn PackedPixels.planes_of_idle(self, packing: Packing) -> [Plane] {
  @planes[packing.first..][..packing.idle_planes]
}

fn PackedPixels.planes_of_stops(self, packing: Packing) -> [Plane] {
  @planes[Int(packing.first) + packing.idle_planes..][..packing.stop_planes]
}

fn number_in(planes: [Plane], lane: Lane) -> Int {
  proved require any whole: Int { spells(planes, lane, whole) }
  claim never panics
  claim every whole: Int {
    if spells(planes, lane, whole) { result == whole }
  }

  var number = 0
  for byte, plane in reverse planes {
    invariant every whole: Int {
      if spells(planes, lane, whole) { number == bytes_from(whole, byte) }
    }

    number = (number << 8) | Int(plane[lane])
  }

  number
}
