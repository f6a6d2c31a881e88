// Lemmas that a walk over one family's rows finds the same ones, whatever else is in the table.
part of separation

proof fn same_children(one: State, other: State, mama_id: Text) {
  claim if agree_on_family(one, other, mama_id)
      and one.children_of(mama_id) returns these
      and other.children_of(mama_id) returns those {
    identical(these, those)
  }

  if agree_on_family(one, other, mama_id)
      and one.children_of(mama_id) returns these
      and other.children_of(mama_id) returns those {
    prove every row in these { those.has(row) }
    prove every row in those { these.has(row) }
    same_members_sorted(these, those, (a, b) => (a.1.joined_at, a.0) < (b.1.joined_at, b.0))
  }
}

proof fn same_things(one: State, other: State, mama_id: Text) {
  claim if agree_on_family(one, other, mama_id)
      and one.things_of(mama_id) returns these
      and other.things_of(mama_id) returns those {
    identical(these, those)
  }

  if agree_on_family(one, other, mama_id)
      and one.things_of(mama_id) returns these
      and other.things_of(mama_id) returns those {
    prove every row in these { those.has(row) }
    prove every row in those { these.has(row) }
    same_members_sorted(these, those, (a, b) => a.0 < b.0)
  }
}

proof fn same_requests(one: State, other: State, mama_id: Text) {
  claim if agree_on_family(one, other, mama_id)
      and one.requests_to(mama_id) returns these
      and other.requests_to(mama_id) returns those {
    identical(these, those)
  }

  if agree_on_family(one, other, mama_id)
      and one.requests_to(mama_id) returns these
      and other.requests_to(mama_id) returns those {
    prove every row in these { those.has(row) }
    prove every row in those { these.has(row) }
    same_members_sorted(these, those, (a, b) => a.0 < b.0)
  }
}
