// Says which of a field's candidates lies in the better place.

import ./groups { Groups }
import ./schema { FieldId }

// What can make one place better than another.
type Criterion =
  // The field and the candidate are two groups, of which one has moved to the other.
  | is_move
  // How many of the two lie in the other's home.
  | homes_kept
  | is_own_home
  // A name such as "billing_city" says for itself which group it means.
  | wording
  // How well one of the field's groups corresponds to one around the candidate.
  | under(FieldId)
  // Of two counterparts, the one that another group's move takes along is the worse.
  | is_left_alone
  // A candidate that's directly in the counterpart of the field's group beats one further down.
  | is_direct

// The weightiest comes first. `around` has the field's groups, from the nearest outward.
fn criteria_in_order(around: [FieldId]) -> List<Criterion> {
  first: List<Criterion> = [:is_move, :homes_kept, :is_own_home, :wording]
  first + around.map(group => Criterion.under(group)) + [:is_left_alone, :is_direct]
}

// What's being compared: twins, whose pairs get ranks, or any candidates, such as a bare name and a
// fuller one.
pub type Compared = twins | any_candidates

table counts(criterion: Criterion, compared: Compared) -> Bool {
  // These are a pair's footing, which its rank already puts before being well placed.
  :is_move or :homes_kept | :twins          => false
  // Only between twins does the wording say anything of the place, since other names differ anyway.
  :wording                | :any_candidates => false
  // Here `homes_kept` stands in for this, since the field isn't in such a candidate's home.
  :is_left_alone          | :any_candidates => false
  _                       | _               => true
}

// What one field's candidates are measured by.
pub type Yardstick {
  groups: read Groups,
  field: FieldId,
  around: List<FieldId>,
  criteria: List<Criterion>,
}

pub fn Yardstick.new(groups: Groups, field: FieldId, compared: Compared) -> Yardstick {
  from groups

  around = groups.around(field)
  criteria = criteria_in_order(around).filter(criterion => counts(criterion, compared))
  Yardstick { groups, field, around, criteria }
}

// Higher is better.
inline fn Yardstick.measure(self, candidate: FieldId, criterion: Criterion) -> Int {
  Yardstick { groups, field, around, .. } = self
  match criterion {
    :is_move => one_if(groups.is_move(field, candidate))
    :homes_kept => one_if(groups.is_home(field, candidate))
      + one_if(groups.is_in_home_of(candidate, field, around))
    :is_own_home => one_if(groups.is_home(field, candidate))
    :wording => groups.name_likeness(field, candidate)
    :under(group) => groups.likeness_above(group, candidate)
    :is_left_alone => one_if(not groups.is_taken_along(candidate, field, around))
    :is_direct => one_if(groups.is_direct(field, candidate))
  }
}

fn one_if(is_met: Bool) -> Int {
  if is_met { 1 } else { 0 }
}

// Returns the candidates that lie in a worse place than another does. There can be many, so each is
// only measured until it has lost.
pub fn Yardstick.misplaced(self, candidates: [FieldId]) -> List<FieldId> {
  var kept = copy candidates, dropped = List<FieldId>()
  for criterion in @criteria {
    if kept.size <= 1 { break }
    measures = kept.map(id => @measure(id, criterion))
    best = measures.max()
    if measures.all(measure => measure == best) { continue }
    for at, id in replace(edit kept, []) {
      if measures[at] == best { kept.push(id) } else { dropped.push(id) }
    }
  }

  dropped
}

// Where one of a field's candidates lies.
pub type Place {
  // How it does by each criterion, in their order.
  measures: List<Int>,
  // Which of the field's homes it's in. There are several where a move hangs on a tie.
  home: FieldId?,
  // How well the field's own group is known to correspond to one around it.
  known: Int,
}

pub fn Yardstick.place(self, candidate: FieldId) -> Place {
  Place {
    measures: @criteria.map(criterion => @measure(candidate, criterion)),
    home: @groups.home_around(@field, candidate),
    known: if @around.first() is some(group) { @groups.known_above(group, candidate) } else { 0 },
  }
}

pub fn Place.is_better_than(self, other: Place) -> Bool { @measures > other.measures }

// Whether the rules for groups may send a field here, and not to the other place.
pub fn Place.is_preferred_to(self, other: Place) -> Bool {
  // A group goes to one home with all of its fields, whichever that turns out to be.
  if @home is not none and other.home is not none and @home != other.home { return true }
  @is_better_than(other)
}

// Whether a bare name that lies here doesn't give way to a fuller one in the other place.
pub fn Place.shelters_from(self, other: Place) -> Bool {
  // The "id" of `customer{id, customer_id}` is the customer's.
  0 < other.known <= @known or @is_preferred_to(other)
}
