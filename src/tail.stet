// A list that can forget its first items. The rest keep their positions.

pub type Tail<T> {
  pub readonly size: Size = 0,  // This counts the forgotten items too.
  pub readonly forgotten: Size = 0,
  pub readonly kept: List<T> = [],
}
  claim @forgotten + @kept.size == @size

pub fn Tail.new<T>() -> Tail<T> { Tail {} }

// Returns none for an item that's forgotten, or is still to come.
pub fn Tail.get<T: Copy>(self, at: Int) -> T? {
  if at < @forgotten { none } else { @kept.get(at - @forgotten) }
}

pub fn Tail.items_from<T>(self, first: Size) -> [T] {
  require @forgotten <= first <= @size

  @kept[first - @forgotten..]
}

pub fn Tail.push<T>(edit self, take item: T) {
  @kept.push(item)
  @size += 1
}

pub fn Tail.set<T>(edit self, at: Size, take item: T) {
  require @forgotten <= at < @size

  @kept[at - @forgotten] = item
}

// Returns a copy of the tail without the items from position `count` on.
pub fn Tail.up_to<T: Copy>(self, count: Size) -> Tail<T> {
  require count <= @size

  forgotten = min(@forgotten, count)
  Tail { size: count, forgotten, kept: copy @kept[..count - forgotten] }
}

// Forgets every item before position `count`, even those that never came.
pub fn Tail.forget<T>(edit self, count: Size) {
  claim @forgotten == max(old @forgotten, count) and @size == max(old @size, count)

  if count <= @forgotten { return }
  @kept.remove_range(0, min(count, @size) - @forgotten)
  @forgotten = count
  @size = max(@size, count)
}

test "items keep their positions when earlier ones are forgotten" {
  var tail = Tail.new<Int>()
  for item in 10..14 { tail.push(item) }
  tail.forget(2)
  tail.forget(1)
  expect [tail.get(1), tail.get(2), tail.get(4)] == [none, 12, none]
  expect tail.size == 4 and tail.items_from(3) == [13]
  expect tail.up_to(3).kept == [12] and tail.up_to(1).size == 1

  tail.forget(6)
  tail.push(16)
  expect tail.kept == [16] and tail.get(6) == 16
}
