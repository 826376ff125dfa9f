// The spec, done in the slow and obvious way. It calls none of the program's code.

pub type Model {
  threshold: Int,
  links: Set<(Int, Int)> = Set(),  // Each link is here twice, once from each end.
  popular: Set<Int> = Set(),

  // By pair, with the smaller account first.
  pub readonly goals: Map<(Int, Int), Int> = Map(),
  disarmed: Set<(Int, Int)> = Set(),

  pub readonly made: Int = 0,
  pub readonly waiting: List<Notice> = [],
}

pub data Notice { number: Int, a: Int, b: Int, count: Int }

pub fn Model.new(threshold: Int) -> Model { Model { threshold } }

// Returns false if the link was already as asked.
pub fn Model.set_link(edit self, a: Int, b: Int, is_linked: Bool) -> Bool {
  if @links.has((a, b)) == is_linked { return false }
  for ends in [(a, b), (b, a)] {
    if is_linked { @links.add(ends) } else { @links.swap_remove(ends) }
    if @degree(ends.0) >= @threshold { @popular.add(ends.0) }
    if 2 * @degree(ends.0) <= @threshold { @popular.swap_remove(ends.0) }
  }

  @look_at_every_watch()
  true
}

pub fn Model.degree(self, account: Int) -> Int { @links.count(ends => ends.0 == account) }

pub fn Model.mutual(self, a: Int, b: Int) -> Int {
  @links.count(ends => ends.0 == a and @links.has((b, ends.1)))
}

// In rising order.
pub fn Model.shared(self, a: Int, b: Int) -> List<Int> {
  @links.filter(ends => ends.0 == a and @links.has((b, ends.1))).map(ends => ends.1).sorted()
}

pub fn Model.is_popular(self, account: Int) -> Bool { @popular.has(account) }

// This and `unwatch` take the smaller account first. They and `ack` return false if nothing
// changed.
pub fn Model.watch(edit self, a: Int, b: Int, goal: Int) -> Bool {
  if @goals.put((a, b), goal) == goal { return false }
  @disarmed.swap_remove((a, b))
  @look_at_every_watch()
  true
}

pub fn Model.unwatch(edit self, a: Int, b: Int) -> Bool { @goals.swap_remove((a, b)) is not none }

pub fn Model.ack(edit self, highest: Int) -> Bool {
  before = @waiting.size
  @waiting.retain(notice => notice.number > highest)
  @waiting.size < before
}

fn Model.look_at_every_watch(edit self) {
  for (a, b) in @goals.keys().sorted() {
    (count, goal) = (@mutual(a, b), @goals[(a, b)])
    if F64(count) < F64(goal) / 2.0 { @disarmed.swap_remove((a, b)) }
    if count >= goal and @disarmed.add((a, b)) {
      @made += 1
      @waiting.push(Notice { number: @made, a, b, count })
    }
  }
}

pub fn Model.checks(self, a: Int, b: Int) -> Int {
  [(a, b), (b, a)].sum(
    ((one, other)) => min(
      @goals.count((pair, _) => pair.0 == one or pair.1 == one),
      @links.count(ends => ends.0 == other and ends.1 != one),
    )
  )
}
