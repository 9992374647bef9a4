// Shows that the links that are listed between items stand for all of them.

part of links

spec fn mentions_of(latest: Map<Text, Mentions>, name: Text) -> Mentions {
  latest.get(name) else Mentions {}
}

spec fn Mentions.last_set(self) -> Int {
  if @setter is some(setter) { setter } else { -1 }
}

// Whether these mentions are real and before `end`, and leave out none before `done` that's since
// the last setting.
spec fn Mentions.is_right(self, names: [Names], name: Text, done: Int, end: Int) -> Bool {
  (@setter is none or (@last_set() < end and sets(names, @last_set(), name)))
    and (every user in @users { user < end and mentions(names, user, name) })
    and every at in 0..done { @accounts_for(names, name, at) }
}

spec fn Mentions.accounts_for(self, names: [Names], name: Text, at: Int) -> Bool {
  if @last_set() < at and mentions(names, at, name) {
    not sets(names, at, name) and any user in @users { user == at }
  }
}

spec fn is_up_to_date(names: [Names], latest: Map<Text, Mentions>, done: Int, end: Int) -> Bool {
  every name: Text { mentions_of(latest, name).is_right(names, name, done, end) }
}

spec fn has_added_use(
  at: Size,
  last: Mentions,
  last_earlier: [Size],
  next: Mentions,
  earlier: [Size],
) -> Bool {
  next.setter == last.setter and next.users == last.users + [at] and every a: Size {
    earlier.has(a) == (last_earlier.has(a) or last.last_set() == a)
  }
}

spec fn has_added_setting(
  at: Size,
  last: Mentions,
  last_earlier: [Size],
  next: Mentions,
  earlier: [Size],
) -> Bool {
  next.last_set() == at and next.users.is_empty() and every a: Size {
    earlier.has(a)
      == (last_earlier.has(a) or (a != at and (last.last_set() == a or last.users.has(a))))
  }
}

spec fn differ_only_in(last: Map<Text, Mentions>, latest: Map<Text, Mentions>, name: Text) -> Bool {
  every other: Text {
    other == name or identical(latest.get(other), last.get(other))
  }
}

// What holds all through `link_item`, once it has read `done` uses.
spec fn is_reading(
  names: [Names],
  at: Size,
  done: Int,
  latest: Map<Text, Mentions>,
  earlier: [Size],
) -> Bool {
  at < names.size
    and 0 <= done <= names[at].uses.size
    and is_up_to_date(names, latest, at, at + 1)
    and (every a in earlier { a < at and are_linked(names, a, at) })
    and every name in names[at].uses[..done] {
      (mentions_of(latest, name).last_set() == at or mentions_of(latest, name).users.has(at))
        and every a in 0..at {
          if sets(names, a, name) { leads_back(earlier, a, (x, y) => are_linked(names, x, y)) }
        }
    }
}

spec fn has_read_uses(
  names: [Names],
  at: Size,
  done: Int,
  latest: Map<Text, Mentions>,
  earlier: [Size],
) -> Bool {
  is_reading(names, at, done, latest, earlier)
    and every name: Text { mentions_of(latest, name).last_set() < at }
}

spec fn has_read_settings(
  names: [Names],
  at: Size,
  done: Int,
  latest: Map<Text, Mentions>,
  earlier: [Size],
) -> Bool {
  at < names.size
    and 0 <= done <= names[at].sets.size
    and is_reading(names, at, names[at].uses.size, latest, earlier)
    and (every name in names[at].sets[..done] { mentions_of(latest, name).last_set() == at })
    and every name: Text {
      every a in 0..at {
        if mentions_of(latest, name).last_set() == at and mentions(names, a, name) {
          leads_back(earlier, a, (x, y) => are_linked(names, x, y))
        }
      }
    }
}

proof fn next_use_is_read(
  names: [Names],
  at: Size,
  done: Int,
  last: Map<Text, Mentions>,
  last_earlier: [Size],
  latest: Map<Text, Mentions>,
  earlier: [Size],
) {
  require has_read_uses(names, at, done, last, last_earlier), done < names[at].uses.size

  name = names[at].uses[done]

  require differ_only_in(last, latest, name)
  require has_added_use(
    at,
    mentions_of(last, name),
    last_earlier,
    mentions_of(latest, name),
    earlier,
  )

  claim has_read_uses(names, at, done + 1, latest, earlier)
}

proof fn next_setting_is_read(
  names: [Names],
  at: Size,
  done: Int,
  last: Map<Text, Mentions>,
  last_earlier: [Size],
  latest: Map<Text, Mentions>,
  earlier: [Size],
) {
  require has_read_settings(names, at, done, last, last_earlier), done < names[at].sets.size

  name = names[at].sets[done]

  require differ_only_in(last, latest, name)
  require has_added_setting(
    at,
    mentions_of(last, name),
    last_earlier,
    mentions_of(latest, name),
    earlier,
  )

  claim has_read_settings(names, at, done + 1, latest, earlier)
}
