// A router's waiting requests, each filed under one direction that could still answer it. So when a
// direction is blocked, only those under it have to be looked at.
import ./messages { Tag }
import ./routes { Direction }

pub type Hope =
  | unknown             // The wait is new, or has been refused since it was last looked at.
  | through(Direction)  // This could still answer it, when it was last looked at.
  | lost                // No direction could, though a refusal may have lapsed since.

// A tag may stay on after its wait has ended, or be under several hopes.
pub type Hopes { pub readonly tags: Map<Hope, List<Tag>> = Map() }

pub fn Hopes.new() -> Hopes { Hopes {} }

pub spec fn Hopes.has(self, hope: Hope, tag: Tag) -> Bool {
  @tags.get(hope) is some(tags) and tags.has(tag)
}

pub fn Hopes.add(edit self, hope: Hope, tag: Tag) {
  claim @has(hope, tag)
  claim every other_hope: Hope {
    every other: Tag {
      @has(other_hope, other) or not (old self).has(other_hope, other)
    }
  }

  @tags.get_or_insert(hope, []).push(tag)
}

// Drops all that's under the doubted hopes, and adds those that were found in their place.
pub fn Hopes.refile(edit self, doubted: [Hope], found: Map<Tag, Hope>) {
  claim every tag, hope in found { @has(hope, tag) }
  claim every hope: Hope {
    every tag: Tag {
      @has(hope, tag) or doubted.has(hope) or not (old self).has(hope, tag)
    }
  }

  for hope in doubted { @tags.swap_remove(hope) }
  for tag, hope in found { @add(hope, tag) }
}
