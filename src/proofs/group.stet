// Why a chain stays valid when it gains a generator.
part of group

proof fn chain_survives(levels: [List<Permutation>], given: [Permutation], more: [Permutation]) {
  require is_chain(levels, given), given.is_prefix_of(more)
  claim is_chain(levels, more)

  permutation.given_orders_follow(more, levels.size)
  prove every level in levels {
    every order in level { follows(order, more, levels.size) }
  } by {
    permutation.follows_in_turn(order, given, more, levels.size)
  }
}
