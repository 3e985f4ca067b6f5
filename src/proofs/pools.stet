// Ties the sets that a pool gives to the saved rows.
part of pools

// A set that's free is made of what the pool has for its two writers.
pub proof fn has_free_set(
  pool: Pool,
  db: State,
  theme_id: Str,
  pairs: [Pair],
  my_id: Str,
  their_id: Str,
) {
  require pool.is_for(db, theme_id),
    has_no_collision(db),
    is_free_set(db, theme_id, pairs, my_id, their_id)

  claim pairing.is_set_from(
    pairs,
    my_id,
    pool.entries_of(my_id),
    their_id,
    pool.entries_of(their_id),
  )
  claim pool.entries_of(their_id).size > 0
}

// And a set that's made of what the pool has is free.
pub proof fn gives_free_set(
  pool: Pool,
  db: State,
  theme_id: Str,
  pairs: List<Pair>,
  my_id: Str,
  their_id: Str,
) {
  require pool.is_for(db, theme_id), pairing.make_a_set(pairs, my_id, their_id)
  require pairing.come_from(pairs, pool.entries_of(my_id), pool.entries_of(their_id))

  claim is_free_set(db, theme_id, pairs, my_id, their_id)
    and have_a_set(db, theme_id, my_id, their_id)
}
