import ./revisions { Id }

pub fn id(name: Str) -> Id {
  (revisions.parse_name(name) else panic("{name} isn't a revision")).0
}
