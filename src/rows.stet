// The rows that the server saves. state.stet puts them in tables.
import server/store
import ../share/words { Name }

// Children ask to join by giving `code`.
pub data Family { name: Name, code: Text }

pub data FamilyIndexes { code: store.Index<Text> }

pub FamilyIndexes is store.Indexes<Text, Family> {
  fn add_keys(edit self, _mama_id: Text, family: Family) { @code.add_unique(family.code) }
}

// Someone who has asked to join. Anyone can call themselves Ana, so Mama sees their address too.
pub data Request { mama_id: Text, name: Name, email: Text }

pub data RequestIndexes { mama: store.Index<Text> }

pub RequestIndexes is store.Indexes<Text, Request> {
  fn add_keys(edit self, _id: Text, request: Request) { @mama.add(request.mama_id) }
}

// A little one has no account, so Mama keeps their list.
pub data Child { mama_id: Text, name: Name, is_little: Bool, joined_at: Moment }

pub data ChildIndexes { mama: store.Index<Text> }

pub ChildIndexes is store.Indexes<Text, Child> {
  fn add_keys(edit self, _id: Text, child: Child) { @mama.add(child.mama_id) }
}
