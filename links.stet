// Finds the links between items. One name can link every item to every other, so only the nearest
// links are listed, and the rest follow from those.

import ./blocksort { Names }

// For each position, some earlier ones that it's linked to.
pub type Links = List<List<Size>>

// The last item that set a name, and those that have used it since.
type Mentions { setter: Size? = none, users: List<Size> = [] }

// Links each mention of a name to its last setting, and each setting to the uses since the last.
pub fn link_items(names: [Names]) -> Links {
  var links = Links(), latest = Map<Text, Mentions>()
  for at, own in names {
    var earlier = List<Size>()
    for name in own.uses {
      latest.get_or_insert(name, Mentions {}).add_use(at, edit earlier)
    }

    for name in own.sets {
      latest.get_or_insert(name, Mentions {}).add_setting(at, edit earlier)
    }

    links.push(earlier)
  }

  links
}

fn Mentions.add_use(edit self, at: Size, edit earlier: List<Size>) {
  if @setter is some(setter) { earlier.push(setter) }
  @users.push(at)
}

fn Mentions.add_setting(edit self, at: Size, edit earlier: List<Size>) {
  if @setter is some(setter) and setter != at { earlier.push(setter) }
  for user in @users {
    if user != at { earlier.push(user) }
  }

  @setter = at
  @users.clear()
}
