// Finds the fields whose name is there again further out, as that of "order.lines.id" is in
// "order.id", and says which of their groups the other schema's names point to.

import ./outlines
import ./readings { Name, Reading }
import ./schema { FieldId, Schema }
import ./sides { Side }

pub data Nesting {
  // The field's namesakes that lie directly in a group further out around it, or at the top.
  outer: List<FieldId> = [],
  // If there are any, the nearest of the field's groups that each name of the other schema points
  // to. A name that spells out none of them isn't here.
  named: Map<FieldId, FieldId> = Map(),
}

// Returns an entry for each of one side's fields.
pub fn find(side: Side, own: Schema, readings: [Reading]) -> List<Nesting> {
  claim result.size == own.fields.size

  views = readings.map(reading => View(reading, side, own))
  var spellings = Map<FieldId, List<Spelling>>()
  var found = List<Nesting>()
  for field in 0..own.fields.size {
    groups = own.ancestors(field)
    outer = Set.of(views.flat_map(view => view.namesakes_outside(field, groups))).keys()
    var named = Map<FieldId, FieldId>()
    for at, group in groups {
      if outer.is_empty() { break }
      if not spellings.has(group) {
        spellings[group] = spellings_of(group, groups[at + 1..], views)
      }

      is_in_own_name = views.any(view => view.own[field].has_all(view.own[group]))
      for spelling in spellings[group] {
        if named.has(spelling.name) or not spelling.counts_for(field, is_in_own_name, views) {
          continue
        }

        named[spelling.name] = spelling.hint(field, group, groups[..at], views) else group
      }
    }

    found.push(Nesting { outer, named })
  }

  found
}

// One reading as one side sees it, with the namesakes that it finds there.
type View {
  own: [Name],
  other: [Name],
  // Namesakes have the same number, and so have children of the same names.
  numbers: List<Size> = [],
  // The fields directly in each group, or at the top, by their numbers.
  members: Map<(FieldId?, Size), List<FieldId>> = Map(),
}

fn View.new(reading: Reading, side: Side, own: Schema) -> View {
  from reading

  var view = View { own: side.names(reading), other: side.other().names(reading) }

  var numbers = Map<(List<Size>, Text), Size>()
  for id, contents in outlines.contents(own) {
    name = view.own[id]
    parent = own.fields[id].parent
    number = numbers.get_or_insert((contents, name.letters), numbers.size)
    view.numbers.push(number)
    view.members.get_or_insert((parent, number), []).push(id)

    // "order.order_id" is the order's own "id" too.
    if parent is some(group) and name.without(view.own[group]) is some(rest) {
      short = numbers.get_or_insert((contents, rest.letters), numbers.size)
      view.members.get_or_insert((parent, short), []).push(id)
    }
  }

  view
}

// `groups` has those around the field, from the nearest outward.
fn View.namesakes_outside(self, field: FieldId, groups: [FieldId]) -> List<FieldId> {
  var found = List<FieldId>()
  for at in 0..groups.size {
    found.extend(@members.get((groups.get(at + 1), @numbers[field])) else continue)
  }

  found
}

// A name of the other schema that spells out a group in one of the readings, and what's left of it.
type Spelling { name: FieldId, view: Size, rest: Name, is_run_together: Bool }

// A group that lies in others of its name is only spelled out with those, so "manager_name" doesn't
// spell out "manager.manager".
fn spellings_of(group: FieldId, around: [FieldId], views: [View]) -> List<Spelling> {
  var found = List<Spelling>()
  for at, view in views {
    label = view.own[group]
    namesakes = around.count(outer => view.own[outer].letters == label.letters)
    for id, name in view.other {
      rest = name.without(label) else continue
      if namesakes > 0 and name.without_any(label).times <= namesakes { continue }
      is_run_together = not name.has_more_than(label)
      found.push(Spelling { name: id, view: at, rest, is_run_together })
    }
  }

  found
}

// A name may only seem to spell out a field's group. Its letters may begin with the group's by
// chance, or the group's words may be part of the field's own name, as in "order.lines.order_id".
fn Spelling.counts_for(self, field: FieldId, is_in_own_name: Bool, views: [View]) -> Bool {
  if @rest.letters == views[@view].own[field].letters { return true }
  not @is_run_together
    and not is_in_own_name
    and views.all(view => view.own[field].letters != view.other[@name].letters)
}

// The first of some nearer groups that a spare word belongs to, as "item" does in "order_item_id".
fn Spelling.hint(
  self,
  field: FieldId,
  spelled: FieldId,
  nearer: [FieldId],
  views: [View],
) -> FieldId? {
  names = views[@view].own
  if @rest.letters == names[field].letters { return none }
  spare = @rest.words.filter(word => not names[field].has(word))
  nearer.first_where(group => {
    names[group].letters != names[spelled].letters and spare.any(word => names[group].has(word))
  })
}
