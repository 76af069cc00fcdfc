// Looks in a row of trees for a log that's over the limit on one log's money.
part of trials

// Some pattern would cut such a log from this trunk.
pub data TooDear { trunk: Trunk }

// Returns the lane of a tree from which some pattern would cut such a log. Every path through the
// graph is the start of a pattern, so this follows each tree up all of them until it stops.
simd fn Trials.find_too_dear<P: Purse>(self, tally: Tally<P>) -> Size? {
  var reached = List.filled(@choices.size, no_lanes)
  reached[stump] = all_lanes
  for step in @routes.steps[..@levels[tally.live_levels - 1].steps] {
    choice = @choices[step.from][step.choice]
    (length, thin, bow) =
      (@lengths[choice.length], tally.thin_ends[choice.level], tally.bows[choice.length])
    cut = reached[step.from] & lanes_where(k => Int(thin.mm[k]) - bow.mm[k] >= length.thinnest_mm)
    reached[step.to] |= cut
    if cut == no_lanes or sales.scaled_cm(Int(thin.most) - bow.least) < length.dear_from_cm {
      continue
    }

    for k in 0..lanes {
      if (cut >> k) & 1 == 1 and length.is_too_dear[sales.scaled_cm(Int(thin.mm[k]) - bow.mm[k])] {
        return k
      }
    }
  }

  none
}
