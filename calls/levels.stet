// The chain that follows the kth lowest line, whole or cut to a range.

part of arrangement

// Whether a line with several labels takes up one rank, or one for each label.
pub type Counting = lines | labels

// Returns the chain that follows the kth lowest line from left to right, or none unless k is from 1
// to `rank_count`. Each piece is on a different line from the one before.
pub fn Arrangement.level(self, k: Int, counting: Counting = :lines) -> List<Piece>? {
  claim (result is not none) == (1 <= k <= @sloped_count(counting))
  claim if result is some(pieces) { is_chain(pieces) and is_along_lines(@mesh, pieces) }

  proof ranks_add_up(self, counting)
  trace_level(@mesh, k, line => @ranks_of(line, counting))
}

// Returns the middle level, or the lower of the middle two. It's none if no line has a rank.
pub fn Arrangement.median(self, counting: Counting = :lines) -> List<Piece>? {
  claim (result is none) == (@sloped_count(counting) == 0)
  claim result == @level(@rank_count(counting) - @rank_count(counting) / 2, counting)
  claim if result is some(pieces) { is_chain(pieces) and is_along_lines(@mesh, pieces) }

  @level(@rank_count(counting).ceil_div(2), counting)
}

// Returns a level, cut to a range's limits on x. The rest of the range doesn't apply. If the limits
// are equal, it's one piece with no edges, on the line that has the rank just right of them.
pub fn Arrangement.level_in(
  self,
  range: Range,
  k: Int,
  counting: Counting = :lines,
) -> List<Piece>? {
  claim (result is not none) == (1 <= k <= @sloped_count(counting))
  claim if result is some(pieces) {
    is_chain_between(pieces, range.lowest_x, range.highest_x) and is_along_lines(@mesh, pieces)
  }

  cut_level(@mesh, try @level(k, counting), range)
}

// Returns the median, cut to a range's limits on x as `level_in` would.
pub fn Arrangement.median_in(self, range: Range, counting: Counting = :lines) -> List<Piece>? {
  claim (result is none) == (@sloped_count(counting) == 0)
  claim if result is some(pieces) {
    is_chain_between(pieces, range.lowest_x, range.highest_x) and is_along_lines(@mesh, pieces)
  }

  cut_level(@mesh, try @median(counting), range)
}

// Returns the number of levels. A vertical line has no height, so it doesn't count.
pub fn Arrangement.rank_count(self, counting: Counting = :lines) -> Size {
  claim result == @sloped_count(counting)

  proof ranks_add_up(self, counting)
  @mesh.far_left.sum(line => @ranks_of(line, counting))
}

// ---- The terms that the claims use ----

// The number of lines, or of labels, that aren't vertical.
pub spec fn Arrangement.sloped_count(self, counting: Counting) -> Int {
  match counting {
    :lines => @mesh.lines.count(line => line.equation.b != 0)
    :labels => @rules.entry_list().count(entry => entry.value.equation.b != 0)
  }
}

// ---- Private helpers ----

fn Arrangement.ranks_of(self, line: LineId, counting: Counting) -> Size {
  if @mesh.lines[line].equation.is_vertical() { return 0 }
  match counting {
    :lines => 1
    :labels => @labels_by_line[Int(line)].size
  }
}
