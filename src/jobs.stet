// Divides the decoding of a whole ensemble among the cores.

import ./header { Header, block_places }
import ./narrow/chain_writing { chain_places }
import ./narrow/lane_coding { group_size }

const least_jobs = 32
const most_job_blocks = 16

// Returns how many places a core should decode at a time. More share their scratch space and fill
// groups of chains, but there have to be enough jobs to go round.
pub fn places_per_job(header: Header, has_narrow_blocks: Bool) -> Size {
  claim 1 <= result <= 256

  blocks = (header.block_count() / least_jobs).clamp(1, most_job_blocks)
  places = blocks * block_places
  if has_narrow_blocks { places.round_up(group_size * chain_places) } else { places }
}

// A job's share of the values has at least one place, and none past the last.
pub proof fn has_whole_places(
  start: Int,
  size: Int,
  job_places: Int,
  place_size: Int,
  places: Int,
) {
  require place_size > 0,
    job_places > 0,
    0 <= start < places * place_size,
    start % (job_places * place_size) == 0
  require size == min(job_places * place_size, places * place_size - start)

  claim 1 <= size / place_size <= places - start / place_size
}
