pub fn hole_bytes(recycling: Recycler) -> Int { holes.total_size(recycling.holes) }
