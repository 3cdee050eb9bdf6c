// Finds the largest group in which no two members are rivals. That's a maximum independent set, for
// which no method is always quick, so this is a search that skips what can't win.

// Members are numbered from 0, and each has a list of its rivals.
pub type Rivals { of: List<List<Size>> }

pub fn Rivals.new(member_count: Size) -> Rivals { Rivals { of: List.filled(member_count, []) } }

// Each pair may only be added once.
pub fn Rivals.add(edit self, one: Size, other: Size) {
  require one != other

  @of[one].push(other)
  @of[other].push(one)
}

// Returns a largest group that has `leader` in it, and only takes the others from those that are
// open. Returns none if that would have fewer than `at_least` members.
pub fn Rivals.largest_group_with(
  self,
  leader: Size,
  take is_open: List<Bool>,
  at_least: Int,
) -> List<Size>? {
  claim if result is some(group) { group.has(leader) }

  @close_around(leader, edit is_open)
  var group = try @largest_group(is_open, at_least - 1)
  group.push(leader)
  group
}

fn Rivals.largest_group(self, take is_open: List<Bool>, at_least: Int) -> List<Size>? {
  sure = @take_sure_members(edit is_open)
  needed = at_least - sure.size
  if @most_possible(is_open) < needed { return none }

  // The one with most rivals is the likeliest to be left out, so that's tried first.
  doubtful =
    open_members(is_open).max_by(member => @open_rival_count(member, is_open)) else return sure
  is_open[doubtful] = false
  left_out = @largest_group(copy is_open, needed)
  to_win = if left_out is some(group) { group.size + 1 } else { needed }
  best = @largest_group_with(doubtful, is_open, to_win) else left_out
  sure + try best
}

// A member with one rival at most is in some largest group, since it could take that rival's place.
fn Rivals.take_sure_members(self, edit is_open: List<Bool>) -> List<Size> {
  var sure = List<Size>()
  loop {
    size_before = sure.size
    for member in 0..is_open.size {
      if not is_open[member] or @open_rival_count(member, is_open) > 1 { continue }
      sure.push(member)
      @close_around(member, edit is_open)
    }

    if sure.size == size_before { return sure }
  }
}

// Splits the open members into feuds, in each of which all are rivals. A group can only have one
// member of each.
fn Rivals.most_possible(self, is_open: [Bool]) -> Size {
  var feud_of = List<Size?>.filled(is_open.size, none), feud_sizes = List<Size>()
  var rivals_in = List<Size>.filled(is_open.size, 0)
  for member in open_members(is_open) {
    met = @of[member].filter_map(rival => feud_of[rival])
    for feud in met { rivals_in[feud] += 1 }
    joined = met.first_where(feud => rivals_in[feud] == feud_sizes[feud]) else feud_sizes.size
    for feud in met { rivals_in[feud] = 0 }

    feud_sizes.grow_to(joined + 1, 0)
    feud_sizes[joined] += 1
    feud_of[member] = joined
  }

  feud_sizes.size
}

fn Rivals.close_around(self, member: Size, edit is_open: List<Bool>) {
  is_open[member] = false
  for rival in @of[member] { is_open[rival] = false }
}

fn Rivals.open_rival_count(self, member: Size, is_open: [Bool]) -> Size {
  @of[member].count(rival => is_open[rival])
}

fn open_members(is_open: [Bool]) -> List<Size> {
  List<Size>.filled_by(is_open.size, member => member).filter(member => is_open[member])
}
