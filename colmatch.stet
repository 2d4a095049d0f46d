// Proposes which fields of two nested schemas correspond.

pub module

import ./core/decisions
import ./core/pairing
import ./core/schema

pub type Kind = schema.Kind
pub type Field = schema.Field
pub type FieldId = schema.FieldId
pub type Node = schema.Node
pub type Schema = schema.Schema
pub type PathError = schema.PathError
pub type Pair = pairing.Pair
pub type Refusal = decisions.Refusal
