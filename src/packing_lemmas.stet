// What it means for planes to hold a warp's pixels. None of this is compiled.
part of packed_pixels

// Whether the packing's planes have each lane's idle steps, stop and color.
pub spec fn PackedPixels.holds(self, packing: Packing, warp: Warp, lanes: Mask) -> Bool {
  stops_at = Int(packing.first) + packing.idle_planes
  colors_at = stops_at + packing.stop_planes
  colors_at + (if packing.only_color is none { 3 } else { 0 }) <= @planes.size
    and every lane in 0..lane_count {
      color = packing.only_color else Color {
        red: @planes[colors_at][lane],
        green: @planes[colors_at + 1][lane],
        blue: @planes[colors_at + 2][lane],
      }

      spells(@planes[packing.first..stops_at], lane, idle_steps(warp, lanes, lane))
        and spells(@planes[stops_at..colors_at], lane, stop_number(warp.outcome(lane)))
        and color == warp.file.colors.of(lane)
    }
}

pub spec fn PackedPixels.has_patch(self, packing: Packing) -> Bool {
  any warp: Warp, lanes: Mask { @holds(packing, warp, lanes) }
}

// Whether there's no more here than this many patches could have added.
pub spec fn PackedPixels.has_at_most(self, patch_count: Int) -> Bool {
  @planes.size <= max_planes * patch_count
    and @runaways + @bad_addresses <= lane_count * patch_count
}

// Whether these planes start with all of the earlier ones.
pub spec fn PackedPixels.extends(self, earlier: PackedPixels) -> Bool {
  earlier.planes.is_prefix_of(@planes)
}

spec fn idle_steps(warp: Warp, lanes: Mask, lane: Lane) -> Int {
  if has(lanes, lane) { warp.issued - warp.steps[lane] } else { 0 }
}

spec fn stop_number(outcome: Outcome) -> Int {
  match outcome {
    :finished(_) => 0
    :runaway(at) => 2 * at + 1
    :bad_address(at) => 2 * at + 2
  }
}

// Whether the lane's bytes are the number's, lowest first.
spec fn spells(planes: [Plane], lane: Lane, number: Int) -> Bool {
  planes.size <= 8
    and 0 <= number <= Int.max_value()
    and bytes_from(number, planes.size) == 0
    and every byte in 0..planes.size { planes[byte][lane] == u8.wrap(number >> (8 * byte)) }
}

spec fn bytes_from(number: Int, byte: Int) -> Int {
  if 0 <= byte < 8 { number >> (8 * byte) } else { 0 }
}
