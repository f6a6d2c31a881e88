// A lemma that a walk over a family's things finds the same ones, whatever they cost.
part of hidden_amounts

proof fn same_unpriced_things(one: State, other: State, mama_id: Text) {
  claim if differ_only_in_amounts(one, other)
      and one.unpriced_things_of(mama_id) returns these
      and other.unpriced_things_of(mama_id) returns those {
    identical(these, those)
  }

  if differ_only_in_amounts(one, other)
      and one.unpriced_things_of(mama_id) returns these
      and other.unpriced_things_of(mama_id) returns those {
    prove every row in these { those.has(row) }
    prove every row in those { these.has(row) }
    same_members_sorted(these, those, (a, b) => a.0 < b.0)
  }
}
