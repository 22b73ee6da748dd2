// The slots' order of urgency. A slot's rank is its position in that, and 0 is the most urgent.
import ../schedule { Slot }

// Copies share their names, so it costs nothing to pass one around.
pub data Order { names: Frozen<Set<Text>> }

// The slots come earliest first.
pub fn Order.of(slots: [Slot]) -> Order {
  Order { names: Frozen.of(Set.of(slots.map(slot => slot.name()))) }
}

pub fn Order.size(self) -> Size { @names.value.size }

pub fn Order.position(self, name: Str) -> Int? { @names.value.position(name) }

// A slot that has left the schedule comes last.
pub fn Order.rank(self, name: Str) -> Int { @position(name) else @size() }
