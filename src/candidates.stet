// Finds the largest group among the captures that fit one shape. Two are rivals if no one code
// could replay them both.
import ./pulses { Window }
import ./rivals { Rivals }
import ./windows { can_agree, narrow }

// A capture that fits a shape by itself, with a window for each stored place that it reaches. It
// may lead a group if that shape comes from its own.
pub data Candidate { member: Size, windows: List<Window>, may_lead: Bool }

// Windows are ranges, so if each two candidates share a length at some place, they all share one.
// That makes a group agree just when it has no two rivals.
pub fn largest_group(candidates: [Candidate], at_least: Int) -> List<Size>? {
  claim if result is some(group) {
    any at in group { at < candidates.size and candidates[at].may_lead }
  }

  rivals = find_rivals(candidates)
  var best: List<Size>? = none, to_win = at_least
  var is_open = List.filled(candidates.size, true), open_count = candidates.size
  for leader, candidate in candidates {
    if open_count < to_win { break }
    if not candidate.may_lead { continue }
    if rivals.largest_group_with(leader, copy is_open, to_win) is some(group) {
      to_win = group.size + 1
      best = group
    }

    // Every group that has this leader in it has now been tried.
    is_open[leader] = false
    open_count -= 1
  }

  best
}

// Some candidates that all agree, and the windows that they share.
data Camp { members: List<Size>, windows: List<Window> }

// Most captures agree, so each is compared with whole camps, and not with every other capture.
fn find_rivals(candidates: [Candidate]) -> Rivals {
  var rivals = Rivals(candidates.size), camps = List<Camp>()
  for newcomer, candidate in candidates {
    var home: Size? = none
    for at, camp in camps {
      if can_agree(camp.windows, candidate.windows) {
        home = home else at
        continue
      }

      for other in camp.members {
        if not can_agree(candidates[other].windows, candidate.windows) {
          rivals.add(other, newcomer)
        }
      }
    }

    if home is none { camps.push(Camp { members: [], windows: [] }) }
    edit camp = camps[home else camps.size - 1]
    camp.members.push(newcomer)
    narrow(edit camp.windows, candidate.windows)
  }

  rivals
}
