// The creatures that the tests, the scripts and the benchmarks share.
import walkers { Creature }

pub const person = Creature { width: 1, height: 2, max_jump: 1, max_drop: 3 }
pub const chicken = Creature { width: 1, height: 1, max_jump: 1, max_drop: 3 }
pub const mouse = Creature { width: 1, height: 1, max_jump: 1, max_drop: 1 }
pub const spider = Creature { width: 2, height: 1, max_jump: 3, max_drop: 8 }
pub const ogre = Creature { width: 2, height: 3, max_jump: 1, max_drop: 4 }
pub const golem = Creature { width: 3, height: 4, max_jump: 1, max_drop: 4 }

// This one has the largest limits that there can be.
pub const flea = Creature { width: 1, height: 1, max_jump: 0xffff, max_drop: 0xffff }
