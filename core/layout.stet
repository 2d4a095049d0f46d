// Works out how the groups of the two schemas lie to each other: which correspond, and which have
// moved. The preferred names are found here too, since a group's fields follow it to its own.

import ./bids
import ./clues { Clues }
import ./counterparts { Counterparts }
import ./decisions { Decisions }
import ./groups { Choice, Groups }
import ./moves { Moves }
import ./pairing { Pair }
import ./preferences { Preference }
import ./scores { Grid }
import ./sides { Side }
import ./sign_wins { SignWin }

pub data Layout {
  moves: Moves,
  // For a group and an extra level inside its counterpart, how well the two groups correspond.
  bridges: Grid,
  sources: Groups,
  targets: Groups,
  preferences: List<Preference>,
}

pub fn Layout.new(clues: Clues, decisions: Decisions, wins: [SignWin]) -> Layout {
  from clues

  overruled = overruled_groups(clues, decisions)
  var forward = Counterparts(:source, clues, decisions, overruled)
  var backward = Counterparts(:target, clues, decisions, overruled)

  // These ignore moves, so a field that has no room in its group's new place can still stay behind.
  bridges = bridges_between(clues, forward, backward)

  found = moves.choose(bids.find(clues, decisions, forward, backward), clues, decisions)
  moved = Set.of(found.possible().map(move => move.groups))
  if not moved.is_empty() {
    forward = Counterparts(:source, clues, decisions, overruled, moved)
    backward = Counterparts(:target, clues, decisions, overruled, moved)
  }

  var sources = Groups(:source, clues, decisions, forward, backward, moved)
  var targets = Groups(:target, clues, decisions, backward, forward, moved)
  preferred = follow_names(edit sources, :source, clues, decisions, wins)
    + follow_names(edit targets, :target, clues, decisions, wins)

  Layout { moves: found, bridges, sources, targets, preferences: preferred }
}

// Returns the preferences of one side's fields, and has each group follow its own. Those depend on
// where the groups around a field have gone, so the two are done together, from the top down.
fn follow_names(
  edit groups: Groups,
  side: Side,
  clues: Clues,
  decisions: Decisions,
  wins: [SignWin],
) -> List<Preference> {
  wins_of = wins.filter(win => win.side == side).group_by(win => win.field)
  var found = List<Preference>()
  for field in 0..side.schema(clues).fields.size {
    own = preferences.of_field(side, field, clues, decisions, groups)
    if groups.counterparts.has_any[field] {
      by_signs = wins_of.get(field) else []
      groups.follow(
        field,
        own.map(each => Choice { winners: each.winners, losers: each.losers })
          + by_signs.map(each => Choice { winners: each.winners, losers: each.losers }),
      )
    }

    found.append(own)
  }

  found
}

// The other schema's groups, as the fields of one side see them.
pub fn Layout.seen_from(self, side: Side) -> read Groups {
  if side is :source { @sources } else { @targets }
}

// The pairs of groups whose names agree, but whose fields belong elsewhere.
pub fn Layout.strays(self) -> List<Pair> {
  @sources.counterparts.strays + @targets.counterparts.strays
}

// Returns the pairs of groups that were overruled, other than by fields that have moved out of
// them.
fn overruled_groups(clues: Clues, decisions: Decisions) -> Set<Pair> {
  if counterparts.overruled(clues, decisions).is_empty() { return Set() }
  forward = Counterparts(:source, clues, decisions, Set())
  backward = Counterparts(:target, clues, decisions, Set())
  leaving = bids.find(clues, decisions, forward, backward).filter(bid => bid.reason is :moved_out)
  counterparts.overruled(clues, decisions, Set.of(leaving.map(bid => bid.groups)))
}

// Takes the better of what each side finds.
fn bridges_between(clues: Clues, sources: Counterparts, targets: Counterparts) -> Grid {
  require sources.fits(:source, clues) and targets.fits(:target, clues)

  var bridges = sources.bridges(:source, clues, targets)
  backward = targets.bridges(:target, clues, sources)
  for target, field in clues.target.fields {
    if field.children.is_empty() { continue }
    for source in 0..bridges.rows {
      bridges.put(source, target, max(bridges.at(source, target), backward.at(target, source)))
    }
  }

  bridges
}
