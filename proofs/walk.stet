// The terms in which a walker's methods say what they need, and what they've done.

part of walk

spec fn Walker.reading(self) -> Reading {
  Reading { layout: @layout, message: @message, full_size: @arrival.full_size }
}

spec fn Walker.can_hold(self, link: Link) -> Bool { is_valid_link(@reading(), link) }

spec fn Walker.can_visit(self, field: Field, base: Size) -> Bool {
  base < @message.size and field.is_valid_in(@layout.records, @layout.names)
}

spec fn Walker.has_losses(self) -> Bool { @losses.size > 0 }

// Whether it may have gone by a lowered count. That leaves the start of a region, and unused room.
spec fn Walker.has_shortened(self) -> Bool { @has_losses() and @reading().is_cut() }

spec fn Walker.can_reach(self, region: Region) -> Bool {
  @reading().is_reached(region)
    or (@has_shortened()
      and (region.item == :plain(:unused) or @reading().is_prefix_of_reached(region)))
}

// Whether it has reached just these regions since `before`, or else dropped or shortened them.
spec fn Walker.has_found(self, before: Walker, regions: [Region]) -> Bool {
  @losses.size >= before.losses.size
    and (@reached.has_gained(before.reached, regions)
      or (@has_losses() and @reached.has_gained(before.reached, []))
      or (@has_shortened() and @has_gone_on(before) and every region in @reached.regions {
        before.reached.regions.has(region)
          or region.item == :plain(:unused)
          or any whole in regions { region.is_prefix_of(whole) }
      }))
}

// Whether it has forgotten nothing since `before`, and taken no record.
spec fn Walker.has_gone_on(self, before: Walker) -> Bool {
  @losses.size >= before.losses.size
    and @reached.queue.given == before.reached.queue.given
    and @reached.policy.has_started_again == before.reached.policy.has_started_again
    and @reached.work_left() <= before.reached.work_left()
    and @has_all(before.reached.regions)
}

// Whether all that it has reached since `before` is what this place leads to.
spec fn Walker.has_stayed_in(self, before: Walker, place: Place) -> Bool {
  @has_gone_on(before) and every region in @reached.regions {
    before.reached.regions.has(region)
      or @reading().leads_to(place, region)
      or (@has_shortened()
        and (region.item == :plain(:unused) or any whole: Region {
          @reading().leads_to(place, whole) and region.is_prefix_of(whole)
        }))
  }
}

spec fn Walker.has_visited(self, place: Place) -> Bool {
  every region: Region {
    if @reading().leads_to(place, region) { @reached.regions.has(region) }
  }
}

spec fn Walker.has_all(self, regions: [Region]) -> Bool {
  every region in regions { @reached.regions.has(region) }
}
