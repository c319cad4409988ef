// A router's waiting requests, each filed under one direction that could still answer it. So when a
// direction is blocked, only those under it have to be looked at.
import ./messages { Tag }
import ./routes { Direction }

// Those under none have no such direction, or have yet to be looked at. A tag may stay on after its
// wait has ended, or be under several.
pub type Hopes { pub readonly tags: Map<Direction?, List<Tag>> = Map() }

pub fn Hopes.new() -> Hopes { Hopes {} }

pub spec fn Hopes.has(self, hope: Direction?, tag: Tag) -> Bool {
  @tags.get(hope) is some(tags) and tags.has(tag)
}

pub fn Hopes.add(edit self, hope: Direction?, tag: Tag) {
  claim @has(hope, tag)
  claim every other_hope: Direction? {
    every other: Tag {
      @has(other_hope, other) or not (old self).has(other_hope, other)
    }
  }

  @tags.get_or_insert(hope, []).push(tag)
}

// Drops all that's under the doubted hopes, and adds those that were found in their place.
pub fn Hopes.refile(edit self, doubted: [Direction?], found: Map<Tag, Direction?>) {
  claim every tag, hope in found { @has(hope, tag) }
  claim every hope: Direction? {
    every tag: Tag {
      @has(hope, tag) or doubted.has(hope) or not (old self).has(hope, tag)
    }
  }

  for hope in doubted { @tags.swap_remove(hope) }
  for tag, hope in found { @add(hope, tag) }
}
