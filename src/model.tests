// The spec, done in the slow and obvious way. It calls none of the program's code.

pub type Model {
  threshold: Int,
  links: Set<(Int, Int)> = Set(),  // Each link is here twice, once from each end.
  popular: Set<Int> = Set(),
}

pub fn Model.new(threshold: Int) -> Model { Model { threshold } }

// Returns false if the link was already as asked.
pub fn Model.set_link(edit self, a: Int, b: Int, is_linked: Bool) -> Bool {
  if @links.has((a, b)) == is_linked { return false }
  for ends in [(a, b), (b, a)] {
    if is_linked { @links.add(ends) } else { @links.swap_remove(ends) }
    if @degree(ends.0) >= @threshold { @popular.add(ends.0) }
    if 2 * @degree(ends.0) <= @threshold { @popular.swap_remove(ends.0) }
  }

  true
}

pub fn Model.degree(self, account: Int) -> Int { @links.count(ends => ends.0 == account) }

pub fn Model.mutual(self, a: Int, b: Int) -> Int {
  @links.count(ends => ends.0 == a and @links.has((b, ends.1)))
}

pub fn Model.is_popular(self, account: Int) -> Bool { @popular.has(account) }
