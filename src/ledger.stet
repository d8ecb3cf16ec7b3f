// What the header and the free lists stand for, and why no two slots overlap.
part of slots

// `classes` has each slot that has been handed out, by its address. `links` has the address that is
// saved at the head of each free list, and in each slot that is free.
spec data Ledger { used: Size, classes: SpecMap<Size, Class>, links: SpecMap<Size, Size> }

spec fn head_of(class: Class) -> Size { free_lists_address + 8 * class }

// A link that has never been written leads nowhere.
spec fn Ledger.link(self, at: Size) -> Size { @links.get(at) else nowhere }

spec fn Ledger.is_sound(self) -> Bool { @has_slots_apart() and @has_sound_lists() }

spec fn Ledger.has_slots_apart(self) -> Bool {
  every at, class in @classes {
    header_size <= at
      and at + sizes[class] <= header_size + @used
      and every other, _ in @classes { other <= at or at + sizes[class] <= other }
  }
}

// Each link leads to a free slot of its own class, and no two lead to the same one.
spec fn Ledger.has_sound_lists(self) -> Bool {
  every at, next in @links {
    (at < header_size or @classes.has(at))
      and (next == nowhere
        or (@classes.get(next) is some(class)
          and (at == head_of(class) or @classes.get(at) == class)
          and @links.has(next)
          and every other, other_next in @links { other == at or other_next != next }))
  }
}

// Whether the slot is in use.
spec fn Ledger.holds(self, slot: Slot) -> Bool {
  @classes.get(slot.address) == class_of(slot.size) and not @links.has(slot.address)
}

spec fn Ledger.may_release(self, previous: Slot?) -> Bool {
  @is_sound() and if previous is some(slot) { @holds(slot) } else { true }
}

spec fn Ledger.holds_other(self, slot: Slot, previous: Slot?) -> Bool {
  @holds(slot) and previous?.address != slot.address
}

spec fn Ledger.keeps_slots_of(self, earlier: Ledger, previous: Slot?) -> Bool {
  every slot: Slot {
    if earlier.holds_other(slot, previous) { @holds(slot) }
  }
}

// Whether these bytes are outside every slot that is in use, apart from `previous`.
spec fn Ledger.is_clear(self, at: Int, size: Int, previous: Slot?) -> Bool {
  every slot: Slot {
    if @holds_other(slot, previous) { at + size <= slot.address or slot.address + slot.size <= at }
  }
}

// What the space has at this address, if that's the count of used bytes or a link.
spec fn Ledger.word(self, at: Size) -> Size? {
  if at == used_address { return @used }
  if free_lists_address <= at < header_size { @link(at) } else { @links.get(at) }
}

// Whether what was read of the header and the links agrees with it. No call reads what it wrote.
spec fn Ledger.was_read(self) -> Bool {
  every Space.read_address(_, at) returned found { (@word(at) else found) == found }
}

spec fn Ledger.was_spared(self, previous: Slot?) -> Bool {
  every Space.write(_, at, bytes) returned _ { @is_clear(at, bytes.size, previous) }
}

// Whether `next` is sound, and the addresses that were written are just what it takes to get there.
spec fn Ledger.became(self, next: Ledger) -> Bool {
  next.is_sound()
    and (every Space.write_address(_, at, target) returned _ { next.word(at) == target })
    and every at: Size {
      next.word(at) is none
        or next.word(at) == @word(at)
        or Space.write_address(_, at, _) returned _
    }
}

spec fn Ledger.after_freeing(self, slot: Slot) -> Ledger {
  claim if @may_release(slot) { result.is_sound() and result.keeps_slots_of(self, slot) }

  head = head_of(class_of(slot.size))
  Ledger {
    ..self,
    links: @links.with_entry(slot.address, @link(head)).with_entry(head, slot.address),
  }
}

spec fn Ledger.after_allocating(self, class: Class) -> Ledger {
  claim if @is_sound() { result.is_sound() and result.keeps_slots_of(self, none) }

  reused = @link(head_of(class))
  if reused != nowhere {
    return Ledger {
      ..self,
      links: @links.with_entry(head_of(class), @link(reused)).without(reused),
    }
  }

  at = Size.of(header_size + @used) else return self
  used = Size.of(@used + sizes[class]) else return self
  Ledger { ..self, used, classes: @classes.with_entry(at, class) }
}

// Whether it differs from `earlier` in just the words that give back `previous` and take a new
// slot.
spec fn Ledger.has_new_slot(self, earlier: Ledger, size: SlotSize, previous: Slot?) -> Bool {
  list = head_of(class_of(size))
  reused = earlier.link(list)
  used = earlier.used + sizes[class_of(size)]
  is_freed = if previous is some(slot) {
    @word(slot.address) == earlier.link(head_of(class_of(slot.size)))
      and @word(head_of(class_of(slot.size))) == slot.address
  } else {
    true
  }

  is_taken = if reused != nowhere {
    earlier.word(reused) == earlier.link(reused)
      and @word(list) == earlier.link(reused)
      and @holds(Slot { address: reused, size })
  } else if Size.of(header_size + earlier.used) is some(address) and Size.of(used) is not none {
    @used == used and @holds(Slot { address, size })
  } else {
    true
  }

  is_freed and is_taken and every at: Size {
    @word(at) is none
      or @word(at) == earlier.word(at)
      or at == (if reused != nowhere { list } else { used_address })
      or (previous is some(slot) and (at == slot.address or at == head_of(class_of(slot.size))))
  }
}

spec fn Ledger.after_saving(self, size: SlotSize, previous: Slot?) -> Ledger {
  opaque

  claim if @may_release(previous) {
    result.is_sound()
      and result.keeps_slots_of(self, previous)
      and if previous is some(slot) and class_of(slot.size) == class_of(size) {
        identical(result, self)
      } else {
        result.has_new_slot(self, size, previous)
      }
  }

  slot = previous else return @after_allocating(class_of(size))
  if class_of(slot.size) == class_of(size) {
    self
  } else {
    @after_freeing(slot).after_allocating(class_of(size))
  }
}

// A new page's space is all zeros, which is a sound ledger with no slots.
pub proof fn begins_sound(at: Size) {
  spec empty = Ledger { used: 0, classes: SpecMap(), links: SpecMap() }
  claim empty.is_sound() and (empty.word(at) else 0) == 0
}
