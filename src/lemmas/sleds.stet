// A lemma about the sleds' weight, for the claims of `Traverse.course`.
part of traverse

// No sled is dropped twice, since no two waypoints have the same name.
proof fn what_is_dropped(traverse: Traverse, place: Size) {
  require place <= traverse.plan.legs.size

  spec name = traverse.plan.waypoint(place_of(traverse, place)).name
  spec is_ahead = place > place_behind(traverse)
  claim kg_from(traverse, place - 1) - kg_from(traverse, place)
    == if is_ahead { traverse.kg_to_drop_at(name) } else { 0 }

  prove every sled in traverse.plan.sleds {
    if is_ahead and sled.drop_at == name {
      is_hauled_from(traverse, sled, place - 1) == not traverse.unhitched.has(sled.name)
        and not is_hauled_from(traverse, sled, place)
    } else {
      is_hauled_from(traverse, sled, place - 1) == is_hauled_from(traverse, sled, place)
    }
  }
}
