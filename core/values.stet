// Compares the samples of every source field with those of every target field.

import ./patterns { Format }
import ./schema { FieldId, Schema }
import ./scores { Grid, Score, full }

// What two fields score if all of their samples have the same format, and what's added if they
// also have the same shapes, and the same values. A rare format says a lot, and a common one
// little.
type Worth { format: Score, shape: Score, value: Score } where format + shape + value <= full

table worth_of(format: Format) -> Worth {
  :email or :url or :ip_address => Worth { format: 750, shape: 0, value: 250 }
  :uuid                         => Worth { format: 600, shape: 0, value: 400 }
  :phone                        => Worth { format: 650, shape: 100, value: 250 }
  :date or :time                => Worth { format: 550, shape: 100, value: 350 }
  :boolean                      => Worth { format: 400, shape: 0, value: 50 }
  :code                         => Worth { format: 250, shape: 400, value: 350 }
  :number                       => Worth { format: 250, shape: 150, value: 500 }
  :text                         => Worth { format: 250, shape: 100, value: 650 }
}

// Unrelated fields share numbers such as 0.00 and 12 all the time, so those prove nothing.
fn value_worth(format: Format, value: Str) -> Score {
  if patterns.is_small_number(value) { 0 } else { worth_of(format).value }
}

// Something that two fields' samples can have in common.
type Feature = format(Format) | shape(Format, Text) | value(Format, Text)

// A pattern is counted for each sample that has it, and a value just once.
type Profile {
  counts: Map<Feature, Int>,
  samples: Int = 0,
  distinct: Int = 0,
  // The formats of the samples as they're written. Stored memories have these, so they mustn't
  // change with what a sample counts as.
  written: List<Format> = [],
}

fn Profile.new(samples: [Text]) -> Profile {
  var profile = Profile { counts: Map() }
  for sample in samples {
    value = patterns.normalize(sample) else continue
    format = patterns.format_of(value)
    profile.written.push_unique(format)
    if patterns.plainer(sample) is some(plain) and patterns.normalize(plain) is some(amount) {
      profile.count(plain, amount, patterns.format_of(amount))
    } else {
      profile.count(sample, value, format)
    }
  }

  profile
}

fn Profile.count(edit self, sample: Str, take value: Text, format: Format) {
  @samples += 1
  @counts.increment(:format(format))
  @counts.increment(:shape(format, patterns.shape_of(sample, format)))

  feature = Feature.value(format, value)
  if not @counts.has(feature) {
    @counts[feature] = 1
    @distinct += 1
  }
}

fn Profile.formats(self) -> List<Format> { Format.all.filter(format => @written.has(format)) }

type Holder { field: FieldId, count: Int }

// Lists the fields that have each feature, so that pairs with nothing in common cost nothing.
fn holders_of(profiles: [Profile]) -> Map<Feature, List<Holder>> {
  var holders = Map<Feature, List<Holder>>()
  for field, profile in profiles {
    for feature, count in profile.counts {
      holders.get_or_insert(feature, []).push(Holder { field, count })
    }
  }

  holders
}

// What two fields have in common, weighted by its worth and not yet divided by their sizes.
type Overlap { patterns: Int = 0, values: Int = 0 }

fn overlaps_with(
  source: Profile,
  targets: [Profile],
  holders: Map<Feature, List<Holder>>,
) -> List<Overlap> {
  claim result.size == targets.size

  var overlaps = List.filled(targets.size, Overlap {})
  for feature, count in source.counts {
    worth = match feature {
      :format(format) => worth_of(format).format
      :shape(format, _) => worth_of(format).shape
      :value(format, value) => value_worth(format, value)
    }

    for holder in holders.get(feature) else continue {
      edit overlap = overlaps[holder.field]
      if feature is :value(_, _) {
        overlap.values += worth
      } else {
        // This is the smaller of the two fields' shares, over a common denominator.
        overlap.patterns += worth
          * min(count * targets[holder.field].samples, holder.count * source.samples)
      }
    }
  }

  overlaps
}

// Values are a share of the smaller set, so that a few examples can match a long column.
fn Overlap.score(self, a: Profile, b: Profile) -> Score {
  if a.samples == 0 or b.samples == 0 { return 0 }
  total = @patterns / (a.samples * b.samples) + @values / min(a.distinct, b.distinct)

  // In a field of mixed formats, one format can supply the patterns and another the values, and
  // the two can add up to more than either format's total.
  min(total, full)
}

pub type Comparison {
  scores: Grid,
  // The formats that occur among each field's values.
  pub readonly source_formats: List<List<Format>>,
  pub readonly target_formats: List<List<Format>>,
} where source_formats.size == scores.rows and target_formats.size == scores.columns

// The comparison of fields that have no values.
pub fn Comparison.blank(source_count: Size, target_count: Size) -> Comparison {
  Comparison {
    scores: Grid(source_count, target_count),
    source_formats: List.filled(source_count, List<Format>()),
    target_formats: List.filled(target_count, List<Format>()),
  }
}

// Whether any pair has values to go by.
pub fn Comparison.has_any(self) -> Bool {
  @source_formats.any(formats => not formats.is_empty())
    and @target_formats.any(formats => not formats.is_empty())
}

// Returns none if either field has no values to go by.
pub fn Comparison.at(self, source: FieldId, target: FieldId) -> Score? {
  if not @source_formats[source].is_empty() and not @target_formats[target].is_empty() {
    @scores.at(source, target)
  } else {
    none
  }
}

pub fn compare(source: Schema, target: Schema) -> Comparison {
  sources = source.fields.map(field => Profile(field.samples))
  targets = target.fields.map(field => Profile(field.samples))
  holders = holders_of(targets)

  var scores = Grid(sources.size, targets.size)
  for row, profile in sources {
    for column, overlap in overlaps_with(profile, targets, holders) {
      scores.put(row, column, overlap.score(profile, targets[column]))
    }
  }

  Comparison {
    scores,
    source_formats: sources.map(profile => profile.formats()),
    target_formats: targets.map(profile => profile.formats()),
  }
}
