// Room for the rows that don't fit in a head.
import ./numbers { Number, nobody }

// It's handed out in whole cache lines: 2, 3, 4, 6, 8, 12 and so on, by size class.
pub const line_size = 16
const class_count = 56

pub inline fn capacity(class: u32) -> Size {
  require class < class_count
  claim result == room(class)

  (line_size * (2 + Int(class & 1))) << Int(class / 2)
}

pub spec fn room(class: u32) -> Int {
  opaque

  claim result >= 2 * line_size and result % line_size == 0

  if class < class_count {
    (line_size * (2 + Int(class & 1))) << Int(class / 2)
  } else {
    2 * line_size
  }
}

pub proof fn room_grows(class: u32) {
  claim if class + 1 < class_count { room(class) < room(class + 1) <= 2 * room(class) }

  claim if 2 <= class < class_count { room(class) == 2 * room(class - 2) }
  claim if 10 < class < class_count { room(class) > 1024 }
}

pub spec fn is_class(class: u32) -> Bool { class < class_count }

pub data Block { class: u32, line: u32 }

pub inline fn Block.start(self) -> Size { line_size * Int(@line) }

pub spec fn Block.end(self) -> Int { @start() + room(@class) }

pub spec fn Block.is_apart(self, other: Block) -> Bool {
  @end() <= other.start() or other.end() <= @start()
}

pub type Pool {
  pub words: List<Number> = [],
  pub readonly free_lines: List<List<u32>>,  // By size class.
}

spec fn is_free(free_lines: [List<u32>], block: Block) -> Bool {
  block.class < free_lines.size and free_lines[block.class].has(block.line)
}

// The block is in the pool, and no part of it can be handed out.
pub spec fn Pool.is_taken(self, block: Block) -> Bool {
  is_taken_from(@free_lines, @words.size, block)
}

spec fn is_taken_from(free_lines: [List<u32>], size: Int, block: Block) -> Bool {
  opaque

  claim if result { block.end() <= size and is_class(block.class) }

  block.end() <= size
    and is_class(block.class)
    and every other: Block { not is_free(free_lines, other) or other.is_apart(block) }
}

// No part of it is free twice.
pub spec fn Pool.is_sound(self) -> Bool { are_apart(@free_lines, @words.size) }

spec fn are_apart(free_lines: [List<u32>], size: Int) -> Bool {
  opaque

  size % line_size == 0
    and (every lines in free_lines { lines.all_distinct(line => line) })
    and every block: Block {
      if is_free(free_lines, block) {
        block.end() <= size and every other: Block {
          other == block or not is_free(free_lines, other) or other.is_apart(block)
        }
      }
    }
}

pub fn Pool.new() -> Pool {
  claim result.is_sound()

  Pool { free_lines: List.filled(class_count, []) }
}

pub fn Pool.allocate(edit self, class: u32) -> Block {
  require class < class_count
  claim result.class == class and is_class(class) and (old @words).is_prefix_of(@words)
  claim if (old self).is_sound() { @is_sound() and @is_taken(result) }
  claim if (old self).is_sound() {
    every block: Block {
      if (old self).is_taken(block) { @is_taken(block) and block.is_apart(result) }
    }
  }

  if @free_lines[class].pop() is some(line) { return Block { class, line } }

  line = u32(@words.size / line_size)
  @words.grow_by(capacity(class), nobody)
  Block { class, line }
}

pub fn Pool.free(edit self, freed: Block) {
  claim identical(@words, old @words)
  claim if (old self).is_sound() and (old self).is_taken(freed) {
    @is_sound() and every block: Block {
      if (old self).is_taken(block) and block.is_apart(freed) { @is_taken(block) }
    }
  }

  @free_lines[freed.class].push(freed.line)
}
